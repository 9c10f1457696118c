// What it means for the tree to tell the truth about a progression.

import ./chord { Chord }
import ./outline { Outline }
import ./part { Harmony }
import ./rule { Rule }
import ./scale { Scale }
import ./span { Span }
import ./timeline { TimedChord }
import ./tree { Node, NodeId, Role, Tree }

// The chord's node is a leaf, with that chord and that span.
pub spec fn has_leaf(timed: TimedChord, nodes: [Node]) -> Bool {
  node = nodes.get(timed.node) else return false
  node.children.size == 0 and node.span == timed.span and node.harmony.chord == timed.chord
}

// The tree has no leaf that isn't played.
pub spec fn plays_every_leaf(chords: [TimedChord], nodes: [Node]) -> Bool {
  opaque

  every id, node in nodes {
    if node.children.size == 0 {
      any timed in chords { timed.node == id }
    }
  }
}

// The first nodes are the outline's anchors, in their own time and in its scale.
pub spec fn starts_with_anchors(nodes: [Node], outline: Outline) -> Bool {
  opaque

  nodes.size >= outline.anchors.size and every index, anchor in outline.anchors {
    nodes[index].cause is none
      and nodes[index].harmony.chord == anchor.chord
      and nodes[index].harmony.key == outline.scale
      and nodes[index].span.start == outline.start_of(index)
      and nodes[index].span.length() == anchor.length
  }
}

// The chord is what its role says that the rule made of the source.
pub spec fn has_role(made: Harmony, role: Role, source: Harmony, rule: Rule, home: Scale) -> Bool {
  opaque

  match role {
    :continues => made == source
    :prepares => rule.action == :precede and rule.makes(made, source, home)
    :replaces => rule.action == :replace and rule.makes(made, source, home)
  }
}

// The node's cause names this rule and one of these nodes, and is true of them.
pub spec fn is_made_by(node: Node, rule: Rule, nodes: [Node], home: Scale) -> Bool {
  cause = node.cause else return false
  source = nodes.get(cause.source) else return false
  cause.rule == rule.name and has_role(node.harmony, cause.role, source.harmony, rule, home)
}

// Each node after the anchors was made from its source by one of the rules.
pub spec fn has_true_causes(nodes: [Node], outline: Outline, rules: [Rule]) -> Bool {
  opaque

  every id in outline.anchors.size..nodes.size {
    any rule in rules { is_made_by(nodes[id], rule, nodes, outline.scale) }
  }
}

// The child was made from this parent, or else prepares the chord that starts where it ends.
pub spec fn belongs_under(child: Node, parent: Int, nodes: [Node], outline: Outline) -> Bool {
  cause = child.cause else return false
  source = nodes.get(cause.source) else return false
  host = nodes.get(parent) else return false
  cause.source == parent
    or (cause.role == :prepares and source.span.start == outline.tick_after(host.span))
}

pub spec fn has_true_parents(nodes: [Node], outline: Outline) -> Bool {
  opaque

  every parent, node in nodes {
    every child in node.children {
      parent < child < nodes.size and belongs_under(nodes[child], parent, nodes, outline)
    }
  }
}

// The nodes with these ids fill the span in order, with no gap and no overlap.
pub spec fn fills(ids: [NodeId], span: Span, nodes: [Node]) -> Bool {
  ids.size > 0
    and (every id in ids { id < nodes.size })
    and nodes[ids[0]].span.start == span.start
    and nodes[ids[ids.size - 1]].span.end == span.end
    and every at in 1..ids.size { nodes[ids[at - 1]].span.end == nodes[ids[at]].span.start }
}

// Each node that has children shares out just its own time among them.
pub spec fn shares_out_time(nodes: [Node]) -> Bool {
  opaque

  every node in nodes {
    node.children.size == 0 or fills(node.children, node.span, nodes)
  }
}

// Giving one node children that fill its time leaves every other node's time as it was shared out.
pub proof fn time_stays_shared_out(before: [Node], after: [Node], host: NodeId) {
  require shares_out_time(before), host < before.size <= after.size
  require every id, node in before {
    after[id].span == node.span and (id == host or after[id].children == node.children)
  }

  require every id in before.size..after.size { after[id].children.size == 0 }
  require fills(after[host].children, after[host].span, after)
  claim shares_out_time(after)
}

// Each chord that the tree calls a preparation or a replacement suits the melody, even if it's the
// same as the chord whose time it took.
pub spec fn brings_in_no_clash(nodes: [Node], outline: Outline) -> Bool {
  opaque

  every node in nodes {
    if node.cause is some(cause) and cause.role != :continues {
      outline.suits(node.harmony.chord, node.span)
    }
  }
}

// The chain starts at one of the anchors and ends at the chord, and each link follows from the one
// before it.
pub spec fn explains(chain: [Node], chord: Chord, outline: Outline, rules: [Rule]) -> Bool {
  chain.size > 0
    and is_anchor(chain[0], outline)
    and chain[chain.size - 1].harmony.chord == chord
    and every link in 1..chain.size {
      follows(chain[link], chain[link - 1].harmony, rules, outline.scale)
    }
}

pub spec fn is_anchor(node: Node, outline: Outline) -> Bool {
  node.cause is none
    and node.harmony.key == outline.scale
    and any anchor in outline.anchors { anchor.chord == node.harmony.chord }
}

// The node names one of the rules, which prepares or replaces the source with it.
pub spec fn follows(node: Node, source: Harmony, rules: [Rule], home: Scale) -> Bool {
  cause = node.cause else return false
  cause.role != :continues and any rule in rules {
    rule.name == cause.rule and has_role(node.harmony, cause.role, source, rule, home)
  }
}

pub proof fn chain_is_true(tree: Tree, timed: TimedChord, outline: Outline, rules: [Rule]) {
  require starts_with_anchors(tree.nodes, outline), has_true_causes(tree.nodes, outline, rules)
  require has_leaf(timed, tree.nodes)
  claim if tree.chain(timed.node) returns chain { explains(chain, timed.chord, outline, rules) }
}
