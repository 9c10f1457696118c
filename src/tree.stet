// The tree that explains a progression. Its roots are the anchors, and its leaves are the chords
// that sound.

import ./part { Harmony }
import ./span { Span }
import ./spelling { Notation }

pub type NodeId = Size

// How a chord is related to its source.
pub type Role = continues | prepares | replaces

pub data Cause {
  // The name of the rule that made this node.
  rule: Text,
  role: Role,
  // The chord that this one was made from. That's its parent, unless it prepares the chord that
  // came after its parent.
  source: NodeId,
}

pub data Node {
  span: Span,
  harmony: Harmony,
  notation: Notation = Notation {},
  // This is none for an anchor.
  cause: Cause? = none,
  // The nodes that share out this one's time, in order.
  children: List<NodeId> = [],
}

pub fn Node.is_continuation(self) -> Bool { @cause?.role == :continues }

// A node's id is its index, and nodes are in the order that they were made.
pub type Tree { pub readonly nodes: List<Node> = [] }
  // No explanation goes round in a circle.
  claim every id, node in @nodes {
    if node.cause is some(cause) { cause.source < id }
  }
  claim every node in @nodes { keeps_source(node, @nodes) }

// If the node continues one of these, it has the same chord and key.
spec fn keeps_source(node: Node, nodes: [Node]) -> Bool {
  cause = node.cause else return true
  source = nodes.get(cause.source) else return false
  cause.role != :continues or node.harmony == source.harmony
}

internal fn Tree.new() -> Tree { Tree {} }

internal fn Tree.add_anchor(edit self, span: Span, harmony: Harmony) {
  @nodes.push(Node { span, harmony, notation: Notation.of_anchor(harmony) })
}

internal fn Tree.add_children(edit self, parent: NodeId, children: [Node]) {
  require parent < @nodes.size
  proved require every child in children { child.cause is not none and keeps_source(child, @nodes) }

  first = @nodes.size
  @nodes[parent].children = List.filled_by(children.size, index => first + index)
  @nodes.extend(children)
}

// The node is in the tree, which says that a rule made it from this harmony.
pub spec fn Tree.derives(self, node: Node, from: Harmony) -> Bool {
  cause = node.cause else return false
  source = @nodes.get(cause.source) else return false
  @nodes.has(node) and cause.role != :continues and source.harmony == from
}

// Returns the anchor that a node comes from, and then each chord that a rule made from the one
// before it. A node that only continues its source is left out, since it explains nothing.
pub fn Tree.chain(self, id: NodeId) -> List<Node> {
  require id < @nodes.size
  claim terminates
  claim never panics
  claim result.size > 0 and result[0].cause is none and @nodes.has(result[0])
  claim every link in 1..result.size { @derives(result[link], result[link - 1].harmony) }
  claim result[result.size - 1].harmony == @nodes[id].harmony

  var chain = List<Node>(), at = id
  while @nodes[at].cause is some(cause) {
    decreases at

    // The links that were skipped since the last one changed nothing.
    invariant if chain.last() is some(last) { @derives(last, @nodes[at].harmony) }

    if not @nodes[at].is_continuation() { chain.push(@nodes[at]) }
    at = cause.source
  }

  chain.push(@nodes[at])
  chain.reverse()
  chain
}
