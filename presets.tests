import ./elaborate { Chord, Harmony, Melody, Note, Options, Outline, Scale }
import ./tests/helpers { anchor, in_c }

test "each rule builds the chords that its comment gives" {
  (rule, target, expected) = each(
    (fifth_above, "G", "Dm"),
    (plagal, "C", "F"),
    (step_below, "Am", "G"),
    (falling_third, "C", "C Am"),
    (neighbor, "C", "C F C"),
    (third_below, "F", "Dm"),
    (dominant, "Dm", "A7"),
    (two_five, "F", "Gm7 C7"),
    (two_five, "Am", "Bm7b5 E7"),
    (related_two, "G7", "Dm7"),
    (rising_fourth, "Cmaj7", "Cmaj7 Fmaj7"),
    (tritone_substitute, "G7", "Db7"),
    (from_minor, "Am", "Ab"),
  )

  key = Scale.parse("C major")
  built = rule.build(Harmony { chord: Chord.parse(target), key }, key) else []
  expect built.map(harmony => "{harmony.chord}").join(" ") == expected
}

test "each style reaches the busyness, and most seeds give something new" {
  rules = each(diatonic, pop, jazz)
  outline = in_c([anchor("C", 8), anchor("F", 8), anchor("G7", 8), anchor("C", 8, marks: [0, 7])])
  var seen = Set<Text>()
  for seed in 0..100 {
    progression = elaborate.expand(outline, rules, Options { busyness: 12, min_length: 1, seed })
    expect progression.chords.size == 12
    seen.add("{progression}")
  }

  expect seen.size >= 80
}

test "the diatonic rules stay in the scale" {
  outline = in_c([anchor("C", 16), anchor("G", 16, marks: [])])
  options = Options { busyness: 24, min_length: 1, seed: each(0..20) }
  for timed in elaborate.expand(outline, diatonic, options).chords {
    expect timed.chord.pitches().all(pitch => [0, 2, 4, 5, 7, 9, 11].has(pitch))
  }
}

test "a long anchor is elaborated even if every long replacement clashes" {
  notes =
    List.filled_by(64, start => Note { pitch: 7 * start, start, length: 1, is_accented: true })
  outline = Outline {
    ..in_c([anchor("C", 64)]),
    melody: Melody { notes, clashes: [:above_any_tone(1)] },
  }

  options = Options { busyness: 32, min_length: 1 }
  progression = elaborate.expand(outline, each(diatonic, pop, jazz), options)

  expect progression.shortfall == 0
  expect progression.chords.any(timed => timed.chord != Chord.parse("C"))
}
