import ../qualities
import ./pitch { pitch_name }

fn forbidden_notes(clash: Clash, symbol: Str) -> Text {
  chord = Chord.parse(symbol)
  forbidden = List.filled_by(12, step => 60 + step).filter(pitch => clash.forbids(chord, pitch))
  forbidden.map(pitch => pitch_name(pitch_class(pitch), :flats)).join(" ")
}

expect forbidden_notes(:above_any_tone(1), "G7") == "C Eb Gb Ab"
expect forbidden_notes(:above_any_tone(13), "C") == "Db F Ab"
expect forbidden_notes(:above_any_tone(-1), "C") == "Eb Gb B"
expect forbidden_notes(:above_root(qualities.dominant7, 5), "G7") == "C"
expect forbidden_notes(:above_root(qualities.dominant7, 5), "Gm7") == ""
expect forbidden_notes(:outside_chord, "G7") == "C Db Eb E Gb Ab A Bb"

test "a note counts only if it's accented, and for as long as it sounds" {
  note = Note { pitch: 65, start: each(0..9), length: each(1..9), is_accented: each(true, false) }
  span = Span { start: 4, end: 7 }
  shares_a_tick = List.filled_by(note.length, tick => note.start + tick).any(tick => span.has(tick))

  expect Melody { notes: [note], clashes: [:above_any_tone(1)] }.clashes_with(
    Chord.parse("C"),
    span,
  ) == (note.is_accented and shares_a_tick)
  expect not Melody { notes: [note], clashes: [] }.clashes_with(Chord.parse("C"), span)
}
