// Keeps a progression leading somewhere, by stopping later rules from undoing a preparation.

import ./chord { Chord }
import ./pitch { perfect_fifth, transpose }
import ./rule { Action }
import ./tree { Node }

// What a chord owes to its neighbors.
pub data Duty {
  // It's a preparation, or stands in for one.
  leads: Bool = false,
  // A preparation leads to it.
  is_awaited: Bool = false,
}

// A preparation may be prepared or substituted. But it mustn't wander off at its end, and the chord
// that it leads to has to arrive.
pub fn Duty.allows(self, action: Action, children: [Node]) -> Bool {
  if action == :precede { return true }
  if @is_awaited and not children[0].is_continuation() { return false }
  not @leads or children.size == 1 or children[children.size - 1].is_continuation()
}

// Says whether a preparation that goes from `last` to `target` may come directly after a chord with
// this duty. A dominant that leads can only hand its resolution on to another, as in C7 Gm7 C7 F.
pub fn Duty.allows_after(self, chord: Chord, last: Chord, target: Chord) -> Bool {
  if not @leads or not chord.is_dominant() { return true }
  last.is_dominant()
    or (target.is_dominant() and last.root == transpose(target.root, perfect_fifth))
}

// Returns the duty of each child of a chord that has this one.
pub fn Duty.handed_to(self, children: [Node]) -> List<Duty> {
  children.map(child => {
    if children.size == 1 or child.is_continuation() { return self }
    Duty { leads: child.cause?.role == :prepares }
  })
}
