import elaborate { Part, Rule }
import ../qualities
import ./helpers { anchor, fall, in_c, options_for, outcomes, tally }

const visit: Rule = Rule {
  name: "visit",
  action: :replace,
  parts: [Part { share: 2 }, Part { root: :steps(3), tones: :triad }, Part {}],
}

test "the longest chord is divided until the busyness is reached" {
  outline = in_c([anchor("C", 8), anchor("G", 2)])
  expect outcomes(outline, [fall], options_for(3)) == ["C:4 Am:4 G:2"]
  expect outcomes(outline, [visit], options_for(6)) == ["C:2 F:1 C:1 F:2 C:2 G:2"]
}

test "the anchors stay, however low the busyness" {
  outline = in_c([anchor("C", 8), anchor("G", 8)])
  expect outcomes(outline, [fall], options_for(each(0..3))) == ["C:8 G:8"]
}

test "a rule that would add too many chords is passed over" {
  expect outcomes(in_c([anchor("C", 8)]), [fall, visit], options_for(2)) == ["C:4 Am:4"]
}

test "the minimum stops the dividing, and the shortfall says so" {
  options = options_for(9, min_length: 3)
  progression = elaborate.expand(in_c([anchor("C", 8)]), [fall], options)
  expect "{progression}" == "C:4 Am:4" and progression.shortfall == 7
}

test "chords change on the grid" {
  options = options_for(2, min_length: 240, grid: 480)
  expect outcomes(in_c([anchor("C", 1440)]), [fall], options) == ["C:960 Am:480"]
}

test "an anchor may have several marks" {
  outline = in_c([anchor("C", 8, marks: [6, 0])])
  expect outcomes(outline, [fall, visit], options_for(3)) == ["C:4 F:2 C:2"]
}

test "a rule can be kept to some qualities or degrees, or turned off" {
  outline = in_c([anchor("C", 2), anchor("Dm", 2), anchor("Em", 2)])
  expect outcomes(outline, [Rule { ..fall, qualities: [qualities.major] }], options_for(6))
    == ["C:1 Am:1 Dm:2 Em:2"]
  expect outcomes(outline, [Rule { ..fall, degrees: [3] }], options_for(6)) == ["C:2 Dm:2 Em:1 C:1"]
  expect outcomes(outline, [Rule { ..fall, weight: 0 }], options_for(6)) == ["C:2 Dm:2 Em:2"]
}

test "a target needs both the quality and the degree, and a root outside the key has no degree" {
  fifth = Part { root: :semitones(7) }
  rule = Rule { ..fall, parts: [Part {}, fifth], qualities: [qualities.major], degrees: [1] }
  outline = in_c([anchor("C", 2), anchor("Cm", 2), anchor("F", 2), anchor("Db", 2)])
  expect outcomes(outline, [rule], options_for(8)) == ["C:1 G:1 Cm:2 F:2 Db:2"]
}

test "a rule is chosen in proportion to its weight" {
  rise = Rule { ..fall, parts: [Part {}, Part { root: :steps(2), tones: :triad }], weight: 3 }
  expect 700 <= tally(in_c([anchor("C", 2)]), [fall, rise], options_for(2)).times("C:1 Em:1") <= 800
}

test "no anchors make no chords" {
  progression = elaborate.expand(in_c([]), [fall], options_for(4))
  expect progression.chords.is_empty() and progression.shortfall == 4
}

test "a preparation that fits in two places is chosen no more often for that" {
  parts: List<Part> = [Part { root: :steps(4), tones: :triad }]
  prepare = Rule { name: "prepare", action: :precede, parts }
  outline = in_c([anchor("F", 4, marks: []), anchor("C", 1)])
  results = tally(outline, [fall, prepare], options_for(3))
  expect 450 <= results.times("F:2 Dm:2 C:1") <= 550
  expect 200 <= results.times("C:2 F:2 C:1") <= 300
  expect 200 <= results.times("F:2 G:2 C:1") <= 300
}
