// A slow model of how preparations are protected. It reads what each chord owes from the tree,
// where the search keeps a record as it goes.

import elaborate { Chord, Harmony, Node, NodeId }
import ./clashes { is_above }
import ./rewriting { Target }
import ./stage { Stage }

// Says whether these replacements would leave every preparation leading to its chord.
pub fn may_replace(stage: Stage, at: Size, built: [Harmony]) -> Bool {
  harmony = stage.node_at(at).harmony
  if built[0] != harmony and is_prepared(stage.nodes, stage.playing[at]) { return false }
  built.size == 1
    or built[built.size - 1] == harmony
    or not is_preparation(stage.nodes, stage.playing[at])
}

// Says whether a preparation that ends with this chord may follow the chord that would be before
// it.
pub fn may_prepare(stage: Stage, at: Size, target: Target, last: Chord) -> Bool {
  before = (if target.is_next { stage.playing[at] } else { stage.node_before(at) }) else return true
  if not is_leading_dominant(stage.nodes, before) { return true }

  prepared = stage.nodes[target.node].harmony.chord
  is_dominant(last) or (is_dominant(prepared) and is_above(last.root, prepared.root, 7))
}

pub fn is_dominant(chord: Chord) -> Bool { ["C7", "C9"].has(Chord { ..chord, root: 0 }.symbol()) }

pub fn is_leading_dominant(nodes: [Node], id: NodeId) -> Bool {
  is_dominant(nodes[id].harmony.chord) and is_preparation(nodes, id)
}

fn is_prepared(nodes: [Node], id: NodeId) -> Bool {
  if nodes.any(node => node.cause?.role == :prepares and node.cause?.source == id) { return true }

  cause = nodes[id].cause else return false
  cause.role == :continues and is_prepared(nodes, cause.source)
}

fn is_preparation(nodes: [Node], id: NodeId) -> Bool {
  cause = nodes[id].cause else return false
  stands_in = cause.role == :continues or is_substitute(nodes, id)
  cause.role == :prepares or (stands_in and is_preparation(nodes, cause.source))
}

pub fn is_substitute(nodes: [Node], id: NodeId) -> Bool {
  nodes[id].cause is some(cause)
    and cause.role == :replaces
    and nodes[cause.source].children == [id]
}
