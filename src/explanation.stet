// What it means for the tree to tell the truth about a progression.

import ./timeline { TimedChord }
import ./tree { Node }

// The chord's node is a leaf, with that chord and that span.
pub spec fn has_leaf(timed: TimedChord, nodes: [Node]) -> Bool {
  node = nodes.get(timed.node) else return false
  node.children.size == 0 and node.span == timed.span and node.harmony.chord == timed.chord
}

// The tree has no leaf that isn't played.
pub spec fn plays_every_leaf(chords: [TimedChord], nodes: [Node]) -> Bool {
  every id, node in nodes {
    if node.children.size == 0 {
      any timed in chords { timed.node == id }
    }
  }
}
