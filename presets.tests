import ./elaborate { Chord, Harmony, Melody, Note, Options, Outline, Scale }
import ./tests/helpers { anchor, in_c }

test "each rule builds the chords that its comment gives" {
  (rule, target, expected) = each(
    (fifth_above, "G", "Dm"),
    (plagal, "C", "F"),
    (step_below, "Am", "G"),
    (falling_third, "C", "C Am"),
    (neighbor, "C", "C F C"),
    (third_below, "F", "Dm"),
    (dominant, "Dm", "A7"),
    (two_five, "F", "Gm7 C7"),
    (two_five, "Am", "Bm7b5 E7"),
    (related_two, "G7", "Dm7"),
    (rising_fourth, "Cmaj7", "Cmaj7 Fmaj7"),
    (tritone_substitute, "G7", "Db7"),
    (from_minor, "Am", "Ab"),
  )

  key = Scale.parse("C major")
  built = rule.build(Harmony { chord: Chord.parse(target), key }, key) else []
  expect built.map(harmony => "{harmony.chord}").join(" ") == expected
}

test "each rule changes the triads of C major that it's meant for, and no others" {
  (rule, expected) = each(
    (fifth_above, "G C, Am Dm, Bdim Em, C F, Dm G, Em Am, F Bdim"),
    (plagal, "F C"),
    (step_below, "F G, G Am"),
    (falling_third, "C Am, F Dm, Am F"),
    (neighbor, "C F C, G C G"),
    (third_below, "Am, Dm"),
    (dominant, "G7 C, A7 Dm, B7 Em, C7 F, D7 G, E7 Am"),
    (two_five, "Dm7 G7 C, Em7b5 A7 Dm, F#m7b5 B7 Em, Gm7 C7 F, Am7 D7 G, Bm7b5 E7 Am"),
    (related_two, ""),
    (rising_fourth, "C Fmaj7, Dm G7, Em Am7, Am Dm7"),
    (tritone_substitute, ""),
    (from_minor, "Fm, Ab"),
  )

  scale = Scale.parse("C major")
  busyness = rule.parts.size + if rule.action == :precede { 1 } else { 0 }
  options = Options { busyness, min_length: 1, substitution_percent: 100 }
  var changes = List<Text>()
  for symbol in ["C", "Dm", "Em", "F", "G", "Am", "Bdim"] {
    chords = elaborate.expand(in_c([anchor(symbol, 4, marks: [])]), [rule], options).chords
    played = chords.map(timed => scale.symbol_of(timed.chord)).join(" ")
    if played != symbol { changes.push(played) }
  }

  expect changes.join(", ") == expected
}

test "each style reaches the busyness, and most seeds give something new" {
  rules = each(diatonic, pop, jazz)
  outline = in_c([anchor("C", 8), anchor("F", 8), anchor("G7", 8), anchor("C", 8, marks: [0, 7])])
  var seen = Set<Text>()
  for seed in 0..100 {
    progression = elaborate.expand(outline, rules, Options { busyness: 12, min_length: 1, seed })
    expect progression.chords.size == 12
    seen.add("{progression}")
  }

  expect seen.size >= 80
}

test "the diatonic rules stay in the scale" {
  outline = in_c([anchor("C", 16), anchor("G", 16, marks: [])])
  options = Options { busyness: 24, min_length: 1, seed: each(0..20) }
  for timed in elaborate.expand(outline, diatonic, options).chords {
    expect timed.chord.pitches().all(pitch => [0, 2, 4, 5, 7, 9, 11].has(pitch))
  }
}

test "a long anchor is elaborated even if every long replacement clashes" {
  notes =
    List.filled_by(64, start => Note { pitch: 7 * start, start, length: 1, is_accented: true })
  outline = Outline {
    ..in_c([anchor("C", 64)]),
    melody: Melody { notes, clashes: [:above_any_tone(1)] },
  }

  options = Options { busyness: 32, min_length: 1 }
  progression = elaborate.expand(outline, each(diatonic, pop, jazz), options)

  expect progression.shortfall == 0
  expect progression.chords.any(timed => timed.chord != Chord.parse("C"))
}
