// Counts the chords that only repeat the one before them, which the search avoids.

import ./chord { Chord }
import ./timeline { Timeline, wrap_index }
import ./tree { Node }

// Says whether there would be more repeats with the children in place of the chord at this index.
pub fn adds_repeat(timeline: Timeline, at: Size, children: [Node]) -> Bool {
  changed = Draft { timeline, at, chords: children.map(child => child.harmony.chord) }
  unchanged = Draft { timeline, at, chords: [timeline.chords[at].chord] }
  changed.repeats() > unchanged.repeats()
}

// The timeline as it would be with `chords` in place of the one at the index `at`. A loop goes
// round the draft, so if those are all of its chords, they're each other's neighbors.
type Draft { timeline: read Timeline, at: Size, chords: [Chord] }

fn Draft.size(self) -> Size { @timeline.chords.size - 1 + @chords.size }

// Counts the repeats that depend on `chords`: their own, and that of the next chord if there's
// another.
fn Draft.repeats(self) -> Int {
  var repeats = 0
  for index in @at..@at + min(@chords.size + 1, @size()) {
    previous = @chord_at(index - 1) else continue
    if @chord_at(index) is some(chord) and chord.repeats(previous) { repeats += 1 }
  }

  repeats
}

// The index may be beyond either end.
fn Draft.chord_at(self, index: Int) -> Chord? {
  wrapped = try wrap_index(index, @size(), @timeline.outline.is_loop)
  if wrapped < @at { return @timeline.chords[wrapped].chord }
  if wrapped < @at + @chords.size { return @chords[wrapped - @at] }
  @timeline.chords[wrapped - @chords.size + 1].chord
}
