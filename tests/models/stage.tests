// A step in the replay of an expansion, and which chords were neighbors then.

import elaborate { Node, NodeId }

// The progression partway through: the nodes that had been made, and those that were its chords.
pub data Stage { nodes: [Node], playing: List<NodeId>, is_loop: Bool }

pub fn Stage.node_at(self, at: Size) -> read Node { @nodes[@playing[at]] }

pub fn Stage.node_before(self, at: Size) -> NodeId? {
  if @is_loop and at == 0 { @playing.last() } else { @playing.get(at - 1) }
}

pub fn Stage.node_after(self, at: Size) -> NodeId? {
  if @is_loop and at == @playing.size - 1 { @playing[0] } else { @playing.get(at + 1) }
}
