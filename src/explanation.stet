// What it means for the tree to tell the truth about a progression.

import ./outline { Outline }
import ./part { Harmony }
import ./rule { Rule }
import ./scale { Scale }
import ./timeline { TimedChord }
import ./tree { Node, Role }

// The chord's node is a leaf, with that chord and that span.
pub spec fn has_leaf(timed: TimedChord, nodes: [Node]) -> Bool {
  node = nodes.get(timed.node) else return false
  node.children.size == 0 and node.span == timed.span and node.harmony.chord == timed.chord
}

// The tree has no leaf that isn't played.
pub spec fn plays_every_leaf(chords: [TimedChord], nodes: [Node]) -> Bool {
  opaque

  every id, node in nodes {
    if node.children.size == 0 {
      any timed in chords { timed.node == id }
    }
  }
}

// The first nodes are the outline's anchors, in their own time and in its scale.
pub spec fn starts_with_anchors(nodes: [Node], outline: Outline) -> Bool {
  opaque

  nodes.size >= outline.anchors.size and every index, anchor in outline.anchors {
    nodes[index].cause is none
      and nodes[index].harmony.chord == anchor.chord
      and nodes[index].harmony.key == outline.scale
      and nodes[index].span.start == outline.start_of(index)
      and nodes[index].span.length() == anchor.length
  }
}

// The chord is what its role says that the rule made of the source.
pub spec fn has_role(made: Harmony, role: Role, source: Harmony, rule: Rule, home: Scale) -> Bool {
  opaque

  match role {
    :continues => made == source
    :prepares => rule.action == :precede and rule.makes(made, source, home)
    :replaces => rule.action == :replace and rule.makes(made, source, home)
  }
}

// The node's cause names this rule and one of these nodes, and is true of them.
pub spec fn is_made_by(node: Node, rule: Rule, nodes: [Node], home: Scale) -> Bool {
  cause = node.cause else return false
  source = nodes.get(cause.source) else return false
  cause.rule == rule.name and has_role(node.harmony, cause.role, source.harmony, rule, home)
}

// Each node after the anchors was made from its source by one of the rules.
pub spec fn has_true_causes(nodes: [Node], outline: Outline, rules: [Rule]) -> Bool {
  opaque

  every id in outline.anchors.size..nodes.size {
    any rule in rules { is_made_by(nodes[id], rule, nodes, outline.scale) }
  }
}
