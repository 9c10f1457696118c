// The queue that says which chord the search tries to divide next.

import random
import ./timeline { TimedChord }
import ./tree { NodeId }

// A chord that's waiting to be divided.
pub data Turn { node: NodeId, may_repeat: Bool, length: Int, tie_break: u64 }

pub type Turns { seed: Int, waiting: Heap<Turn> = Heap() }

pub fn Turns.new(seed: Int) -> Turns { Turns { seed } }

pub fn Turns.size(self) -> Size { @waiting.size }

// Gives the chord two turns: one that mustn't add a repeat, and a later one that may.
pub fn Turns.add(edit self, timed: TimedChord) {
  // A chord may be added more than once, and that mustn't improve its place.
  tie_break = random.stream(@seed, timed.node + 1).next()
  for may_repeat in [false, true] {
    turn = Turn { node: timed.node, may_repeat, length: timed.span.length(), tie_break }
    @waiting.push(turn, goes_first)
  }
}

// The chord may have been divided or substituted since it was added.
pub fn Turns.pop(edit self) -> Turn? {
  claim if result is not none { @size() < (old self).size() }

  @waiting.pop(goes_first)
}

// The longest chord goes first. But the same chord twice in a row is no change of harmony, so
// that's a last resort.
fn goes_first(a: Turn, b: Turn) -> Bool {
  (not a.may_repeat, a.length, a.tie_break) > (not b.may_repeat, b.length, b.tie_break)
}
