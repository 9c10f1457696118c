import elaborate { Melody, Note, Options, Outline, Part, Rule }
import ../qualities
import ./helpers { anchor, in_c, options_for, outcomes }

const fifth_above: Rule = Rule {
  name: "fifth above",
  action: :precede,
  parts: [Part { root: :steps(4), tones: :triad }],
}

test "preparations are prepared in their turn" {
  outline = in_c([anchor("C", 8, marks: [7])])
  expect outcomes(outline, [fifth_above], options_for(2)) == ["G:4 C:4"]
  expect outcomes(outline, [fifth_above], options_for(3)) == ["Dm:2 G:2 C:4"]
  expect outcomes(outline, [fifth_above], options_for(4)) == ["Am:1 Dm:1 G:2 C:4"]
}

test "a chord is repeated if nothing else reaches the busyness" {
  expect outcomes(in_c([anchor("C", 4, marks: [3])]), [fifth_above], options_for(4))
    == ["Dm:1 G:1 G:1 C:1"]
}

test "dropping a note counts as a repeat, but adding one doesn't" {
  step_above = Rule { ..fifth_above, parts: [Part { root: :steps(1), tones: :triad }] }
  seventh = Rule { ..fifth_above, parts: [Part { root: :steps(4), tones: :seventh }] }
  expect outcomes(
    in_c([anchor("G7", 2), anchor("C", 1)]),
    [fifth_above, step_above],
    options_for(3),
  ) == ["G7:1 Dm:1 C:1"]
  expect outcomes(in_c([anchor("G", 2), anchor("C", 1)]), [seventh, step_above], options_for(3))
    == ["G:1 Dm:1 C:1", "G:1 G7:1 C:1"]
}

test "an anchor that's marked on its first beat is prepared in the previous chord's time" {
  outline = in_c([anchor("F", 4), anchor("C", 4)])
  expect outcomes(outline, [fifth_above], options_for(3)) == ["F:2 G:2 C:4"]
  expect outcomes(outline, [Rule { ..fifth_above, kept_share: 3 }], options_for(3))
    == ["F:3 G:1 C:4"]
}

test "a preparation may have several chords, in a borrowed key" {
  two_five = Rule {
    name: "two-five",
    action: :precede,
    parts: [
      Part { root: :steps(1), tones: :seventh, key: :of_target },
      Part { root: :steps(4), tones: :quality(qualities.dominant7), key: :of_target },
    ],
    kept_share: 2,
  }

  expect outcomes(in_c([anchor("C", 8), anchor("Am", 4)]), [two_five], options_for(4))
    == ["C:4 Bm7b5:2 E7:2 Am:4"]
}

test "a preparation that clashes with an accented note is rejected" {
  is_accented = each(true, false)
  melody = Melody {
    notes: [Note { pitch: 72, start: 0, length: 3, is_accented }],
    clashes: [:above_any_tone(1)],
  }

  outline = Outline { ..in_c([anchor("F", 4), anchor("C", 4)]), melody }
  expect outcomes(outline, [fifth_above], options_for(3))
    == [if is_accented { "F:4 C:4" } else { "F:2 G:2 C:4" }]
}

const third_below: Part = Part { root: :steps(-2), tones: :triad }

test "a preparation may be decorated or substituted, but doesn't wander off" {
  outline = in_c([anchor("F", 8), anchor("C", 4)])
  to_tonic = Rule { ..fifth_above, degrees: [1] }
  options = options_for(4, substitution_percent: 100)
  leave = Rule { name: "leave", action: :replace, parts: [Part {}, third_below], degrees: [5] }
  enter = Rule { ..leave, parts: [third_below, Part {}] }
  stand_in = Rule { ..leave, parts: [third_below] }

  expect outcomes(outline, [to_tonic, enter], options) == ["F:4 Em:2 G:2 C:4"]
  expect outcomes(outline, [to_tonic, leave], options) == ["F:4 G:2 G:2 C:4"]
  expect outcomes(outline, [to_tonic, stand_in], Options { ..options, busyness: 3 })
    == ["F:4 Em:4 C:4"]
}

test "a substitute for a preparation goes on leading to its chord" {
  outline = in_c([anchor("F", 8), anchor("C", 4)])
  to_tonic = Rule { ..fifth_above, degrees: [1] }
  stand_in = Rule { name: "stand in", action: :replace, parts: [third_below], degrees: [5] }
  fourth_above = Part { root: :steps(3), tones: :triad }
  leave = Rule { name: "leave", action: :replace, parts: [Part {}, fourth_above], degrees: [3] }
  enter = Rule { ..leave, name: "enter", parts: [fourth_above, Part {}] }
  options = options_for(4, substitution_percent: 100)

  // Em stands in for G, so Am may come before it but not after it.
  expect outcomes(outline, [to_tonic, stand_in, leave, enter], options)
    == ["F:4 Am:2 Em:2 C:4", "F:4 Em:2 G:2 C:4"]
}

test "a chord that has been prepared isn't substituted" {
  stand_in = Rule { name: "stand in", action: :replace, parts: [third_below], degrees: [1] }
  options = options_for(2, substitution_percent: 50)
  expect outcomes(in_c([anchor("C", 4, marks: [])]), [fifth_above, stand_in], options)
    == ["Em:2 Am:2", "G:2 C:2"]
}

test "a chord that has been prepared isn't put off by an unrelated one" {
  delay = Rule { name: "delay", action: :replace, parts: [third_below, Part {}], degrees: [1] }
  to_tonic = Rule { ..fifth_above, degrees: [1] }
  expect outcomes(in_c([anchor("C", 4, marks: [])]), [to_tonic, delay], options_for(3))
    == ["Am:1 G:1 C:2", "Am:2 G:1 C:1", "G:1 G:1 C:2", "G:2 G:1 C:1"]
}

test "a chord that no rule fitted gets another turn when the next chord changes" {
  delay = Rule { name: "delay", action: :replace, parts: [third_below, Part {}], degrees: [1] }
  to_sixth = Rule { ..fifth_above, degrees: [6] }
  outline = in_c([anchor("F", 8), anchor("C", 4, marks: [3])])
  expect outcomes(outline, [delay, to_sixth], options_for(4)) == ["F:4 Em:4 Am:2 C:2"]
}

test "part of an anchor that clashes isn't passed off as a preparation" {
  // C is a semitone above the third of G7.
  melody = Melody {
    notes: [Note { pitch: 72, start: 2, length: 2, is_accented: true }],
    clashes: [:above_any_tone(1)],
  }

  outline = Outline { ..in_c([anchor("G7", 4), anchor("C", 1)]), melody }
  dominant = Rule { ..fifth_above, parts: [Part { root: :steps(4), tones: :seventh }] }
  expect outcomes(outline, [dominant], options_for(3)) == ["G7:4 C:1"]
}

test "every piece that's kept of a prepared chord is protected, and not only the first" {
  to_tonic = Rule { ..fifth_above, degrees: [1] }
  twice = Rule { name: "twice", action: :replace, parts: [Part {}, Part {}], degrees: [1] }
  stand_in = Rule { name: "stand in", action: :replace, parts: [third_below], degrees: [1] }
  rules: List<Rule> = [to_tonic, twice, stand_in]
  options = options_for(4, substitution_percent: 100)

  expect outcomes(in_c([anchor("F", 2), anchor("C", 2)]), rules, options) == ["F:1 G:1 C:1 C:1"]
  expect outcomes(in_c([anchor("F", 1), anchor("C", 2)]), rules, options) == ["F:1 C:1 Am:1"]
}
