// The melody, and the user's table of what clashes with it.

import ./chord { Chord }
import ./pitch { Intervals, is_same_note, pitch_class, transpose }
import ./span { Length, Span, Tick }

// The pitch is a MIDI note number, though its octave doesn't matter.
pub data Note { pitch: Int, start: Tick, length: Length, is_accented: Bool }

// One row of the clash table. It describes a melody note, by semitones and in any octave.
pub type Clash =
  // The note is this far above one of the chord's notes. 1 is the usual "avoid note".
  | above_any_tone(Int)
  // The chord has this quality, and the note is this far above its root.
  | above_root(Intervals, Int)
  // The note isn't one of the chord's.
  | outside_chord

// What a row means. This calls none of the code that `forbids` does, so that a slip there can't
// change the promise too.
pub spec fn Clash.describes(self, chord: Chord, pitch: Int) -> Bool {
  match self {
    :above_any_tone(distance) => chord.includes(pitch - distance)
    :above_root(quality, distance) =>
      chord.quality == quality and is_same_note(pitch, chord.root + distance)
    :outside_chord => not chord.includes(pitch)
  }
}

pub fn Clash.forbids(self, chord: Chord, pitch: Int) -> Bool {
  claim result == @describes(chord, pitch)

  match self {
    :above_any_tone(distance) => chord.has(pitch_class(pitch) - pitch_class(distance))
    :above_root(quality, distance) =>
      chord.quality == quality and transpose(chord.root, distance) == pitch_class(pitch)
    :outside_chord => not chord.has(pitch)
  }
}

// Singing the tune higher or lower by octaves never hides a clash, or makes one.
pub proof fn octave_is_ignored(row: Clash, chord: Chord, pitch: Int, other: Int) {
  require is_same_note(pitch, other)
  claim row.forbids(chord, pitch) == row.forbids(chord, other)
}

// The table comes with the notes, so that nobody gives a melody and finds that it has no effect.
// The notes may be in any order, and may overlap.
pub data Melody { notes: List<Note>, clashes: List<Clash> }

// No row of the table forbids the chord under an accented note that sounds during the span.
pub spec fn Melody.suits(self, chord: Chord, span: Span) -> Bool {
  every note in @notes {
    if note.is_accented and note.start < span.end and span.start < note.start + note.length {
      every row in @clashes { not row.describes(chord, note.pitch) }
    }
  }
}

pub fn Melody.clashes_with(self, chord: Chord, span: Span) -> Bool {
  claim result == not @suits(chord, span)

  @notes.any(
    note => note.is_accent_in(span) and @clashes.any(row => row.forbids(chord, note.pitch))
  )
}

// The note starts inside a loop of this length, and sounds during the span, either on the pass that
// it starts in or on a later one.
pub spec fn Note.sounds_in_loop(self, span: Span, length: Int) -> Bool {
  opaque

  @start < length and any passes: Size { @sounds_after(passes, span, length) }
}

// The note sounds during the span, this many passes after the one that it starts in.
spec fn Note.sounds_after(self, passes: Int, span: Span, length: Int) -> Bool {
  @start < passes * length + span.end and passes * length + span.start < @start + @length
}

// No row of the table forbids the chord under an accented note, on any pass of the loop.
pub spec fn Melody.suits_in_loop(self, chord: Chord, span: Span, length: Int) -> Bool {
  every note in @notes {
    if note.is_accented and note.sounds_in_loop(span, length) {
      every row in @clashes { not row.describes(chord, note.pitch) }
    }
  }
}

// Returns what's still sounding when a loop that ends here goes back to tick 0.
internal fn Melody.held_over(self, end: Tick) -> Melody {
  Melody { notes: @notes.filter_map(note => note.held_over(end)), clashes: @clashes }
}

// Returns the part of the note that sounds on from tick 0, if the loop ends partway through it.
fn Note.held_over(self, end: Tick) -> Note? {
  if not @start < end < @start + @length { return none }
  Note { ..self, start: 0, length: @start + @length - end }
}

// One pass and what's held over into it are all that has to be checked.
pub proof fn one_pass_is_enough(melody: Melody, chord: Chord, span: Span, end: Tick) {
  require span.start < span.end <= end
  claim melody.suits_in_loop(chord, span, end)
    == (melody.suits(chord, span) and melody.held_over(end).suits(chord, span))

  prove every note in melody.notes {
    note.sounds_in_loop(span, end)
      == (note.start < end and (note.sounds_after(0, span, end) or note.sounds_after(1, span, end)))
  }
}

fn Note.is_accent_in(self, span: Span) -> Bool {
  @is_accented and @start < span.end and span.start < @start + @length
}
