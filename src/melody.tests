import ../qualities
import ./pitch { pitch_name }

// Names the forbidden notes of the octave that starts on this C.
fn forbidden_notes(clash: Clash, symbol: Str, c: Int) -> Text {
  chord = Chord.parse(symbol)
  forbidden = List.filled_by(12, step => c + step).filter(pitch => clash.forbids(chord, pitch))
  forbidden.map(pitch => pitch_name(pitch - c, :flats)).join(" ")
}

test "a row forbids the same notes in every octave" {
  c = 12 * each(-2..12)
  expect forbidden_notes(:above_any_tone(1), "G7", c) == "C Eb Gb Ab"
  expect forbidden_notes(:above_any_tone(13), "C", c) == "Db F Ab"
  expect forbidden_notes(:above_any_tone(-1), "C", c) == "Eb Gb B"
  expect forbidden_notes(:above_root(qualities.dominant7, 5), "G7", c) == "C"
  expect forbidden_notes(:above_root(qualities.dominant7, -13), "G7", c) == "Gb"
  expect forbidden_notes(:above_root(qualities.dominant7, 5), "Gm7", c) == ""
  expect forbidden_notes(:outside_chord, "G7", c) == "C Db Eb E Gb Ab A Bb"
}

// The table is taken literally, even where it forbids one of the chord's own notes.
expect forbidden_notes(:above_any_tone(1), "Cmaj7", 60) == "C Db F Ab"

test "a note counts only if it's accented, and for as long as it sounds" {
  note = Note { pitch: 65, start: each(0..9), length: each(1..9), is_accented: each(true, false) }
  span = Span { start: 4, end: 7 }
  shares_a_tick = List.filled_by(note.length, tick => note.start + tick).any(tick => span.has(tick))

  expect Melody { notes: [note], clashes: [:above_any_tone(1)] }.clashes_with(
    Chord.parse("C"),
    span,
  ) == (note.is_accented and shares_a_tick)
  expect not Melody { notes: [note], clashes: [] }.clashes_with(Chord.parse("C"), span)
}

test "in a loop, a note that starts inside is played on every pass, for its full length" {
  note = Note { pitch: 65, start: each(0..8), length: each(1..15), is_accented: each(true, false) }
  tick = each(0..6)
  is_heard =
    note.start < 6 and List.filled_by(note.length, held => (note.start + held) % 6).has(tick)

  melody = Melody { notes: [note], clashes: [:above_any_tone(1)] }
  (chord, span) = (Chord.parse("C"), Span { start: tick, end: tick + 1 })
  expect (melody.clashes_with(chord, span) or melody.held_over(6).clashes_with(chord, span))
    == (note.is_accented and is_heard)
}
