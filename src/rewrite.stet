// Works out the nodes that a rule would put in a chord's place.

import ./explanation { has_role, is_made_by }
import ./part { Harmony, Share }
import ./rhythm { Rhythm }
import ./rule { Rule }
import ./scale { Scale }
import ./spelling { Notation }
import ./tree { Cause, Node, NodeId, Role, Tree }

// One way to share out the time of the chord `host`. The rule is applied to `target`, which is
// either the host or the chord after it. In a loop of one chord those are the same, so it takes
// `is_for_next` to say which end of the time a preparation has.
pub data Rewrite { rule: read Rule, host: NodeId, target: NodeId, is_for_next: Bool }

// It's in the host's time, and only a preparation targets the next chord.
pub spec fn Rewrite.is_at(self, host: NodeId, next: NodeId?) -> Bool {
  @host == host
    and if @is_for_next { @rule.action == :precede and @target == next } else { @target == host }
}

pub fn rewrites_of(rule: Rule, host: NodeId, next: NodeId?) -> List<Rewrite> {
  claim every rewrite in result { rewrite.rule == rule and rewrite.is_at(host, next) }

  var rewrites: List<Rewrite> = [Rewrite { rule, host, target: host, is_for_next: false }]
  if rule.action == :precede and next is some(target) {
    rewrites.push(Rewrite { rule, host, target, is_for_next: true })
  }

  rewrites
}

// A chord that has a share of the time, but no span yet.
type Piece { harmony: Harmony, notation: Notation, share: Share, role: Role, source: NodeId }

spec fn Piece.is_true(self, rule: Rule, tree: Tree, home: Scale) -> Bool {
  source = tree.nodes.get(@source) else return false
  has_role(@harmony, @role, source.harmony, rule, home)
}

// A preparation is made from the target, and any other chord from the host.
pub spec fn Rewrite.has_source(self, source: NodeId, role: Role) -> Bool {
  source == if role == :prepares { @target } else { @host }
}

// Returns none if the rule doesn't apply or changes nothing, or if the rhythm has no room for its
// chords.
pub fn Rewrite.children(self, tree: Tree, home: Scale, rhythm: Rhythm) -> List<Node>? {
  proved require @rule.action == :precede or @target == @host
  claim if result is some(nodes) { nodes.size == @rule.chords_added() + 1 }
  claim if result is some(nodes) {
    every node in nodes {
      node.children.size == 0 and is_made_by(node, @rule, tree.nodes, home)
    }
  }

  claim if result is some(nodes) {
    every node in nodes {
      node.cause is some(cause) and @has_source(cause.source, cause.role)
    }
  }

  pieces = try @pieces(tree, home)
  if pieces is [only] and only.harmony.chord == tree.nodes[@host].harmony.chord { return none }
  spans = try rhythm.divide(tree.nodes[@host].span, pieces.map(piece => piece.share))

  var children = List<Node>()
  for index, piece in pieces {
    cause = Cause { rule: @rule.name, role: piece.role, source: piece.source }
    children.push(Node {
      span: spans[index],
      harmony: piece.harmony,
      notation: piece.notation,
      cause,
    })
  }

  children
}

fn Rewrite.pieces(self, tree: Tree, home: Scale) -> List<Piece>? {
  proved require @rule.action == :precede or @target == @host
  claim if result is some(pieces) {
    every piece in pieces {
      piece.is_true(@rule, tree, home) and @has_source(piece.source, piece.role)
    }
  }

  host = tree.nodes[@host]
  target = tree.nodes[@target]
  var pieces = List<Piece>()
  for index, harmony in try @rule.build(target.harmony, home) {
    role: Role = match @rule.action {
      :precede => :prepares
      :replace => if harmony == host.harmony { :continues } else { :replaces }
    }

    recipe = @rule.parts[index]
    notation = Notation.of_part(harmony.chord, recipe.key, role, target, home)
    pieces.push(Piece { harmony, notation, share: recipe.share, role, source: @target })
  }

  if @rule.action == :precede {
    kept = Piece {
      harmony: host.harmony,
      notation: host.notation,
      share: @rule.kept_share,
      role: :continues,
      source: @host,
    }

    pieces.insert(if @is_for_next { 0 } else { pieces.size }, kept)
  }

  pieces
}
