test "each symbol has the notes that a musician would play" {
  (symbol, notes) = each(
    ("C", "C E G"),
    ("Am", "A C E"),
    ("Bdim", "B D F"),
    ("Abaug", "Ab C E"),
    ("Dsus2", "D E A"),
    ("Dsus4", "D G A"),
    ("F6", "F A C D"),
    ("Fm6", "F Ab C D"),
    ("G7", "G B D F"),
    ("G7sus4", "G C D F"),
    ("Bbmaj7", "Bb D F A"),
    ("Dm7", "D F A C"),
    ("Cmmaj7", "C Eb G B"),
    ("Bm7b5", "B D F A"),
    ("Bdim7", "B D F Ab"),
    ("G9", "G A B D F"),
    ("Cmaj9", "C D E G B"),
    ("Dm9", "D E F A C"),
  )

  chord = Chord.parse(symbol)
  expect chord.pitches().map(pitch => pitch_name(pitch, :flats)).join(" ") == notes
  expect "{chord}" == symbol
}

test "a root reads back in either spelling" {
  chord = Chord { root: each(0..12), quality: qualities.minor7 }
  expect Chord.parse(chord.symbol(each(Spelling.all))) == chord
}

test "other text is refused" {
  symbol = each("", "H", "c", "C 7", "Cm77", "é", "C♯")
  expect Chord.parse(symbol) fails UnknownChord { .. }
}

test "a chord that has no name isn't read back, and the refusal quotes it" {
  answer = "{Chord.parse("C(0-5-9)")}" catch e { "{e}" }
  expect answer == `"C(0-5-9)" isn't a known chord symbol`
}

test "a voicing starts on the first root at or above the lowest note" {
  chord = Chord.parse("G7")
  expect chord.voicing(u8(each(44..56))) == [55, 59, 62, 65]
  expect chord.voicing(56) == [67, 71, 74, 77]
  expect chord.voicing(0) == [7, 11, 14, 17]
}

test "a voicing isn't kept within MIDI's range" {
  expect Chord.parse("Abmaj7").voicing(105) == [116, 120, 123, 127]
  expect Chord.parse("Amaj7").voicing(106) == [117, 121, 124, 128]
}

expect Chord.parse("Cb") == Chord.parse("B")
expect Chord.parse("G7").voicing(48) == [55, 59, 62, 65]
expect Chord.parse("C").voicing(48) == [48, 52, 55]
expect Chord.parse("G7").has(65) and not Chord.parse("G7").has(64)
expect Chord { root: 0, quality: Intervals.of([14, 1, -11]) }.symbol() == "C(0-1-2)"

// A progression parts its chords with " " and ":", and a chart with " ", "," and "|", or a dot.
test "no symbol has a character that parts one chord from another" {
  members = each(0..1 << 11)
  quality = Intervals.of(List.filled_by(11, bit => (bit + 1) * ((members >> bit) & 1)))
  for root in 0..12 {
    for spelling in Spelling.all {
      expect Chord { root, quality }.symbol(spelling).find_in(ascii_set(" :,|.")) is none
    }
  }
}
