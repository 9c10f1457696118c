import elaborate { Melody, Note, Outline, Part, Rule }
import ../modes
import ../presets
import ../qualities
import ./helpers { anchor, fall, in_c, options_for, outcomes, tally }

const tritone: Rule = Rule {
  name: "tritone",
  action: :replace,
  parts: [Part { root: :semitones(6) }],
  qualities: [qualities.dominant7],
}

const from_minor: Rule = Rule {
  name: "from minor",
  action: :replace,
  parts: [Part { root: :steps(0), tones: :triad, key: :parallel(modes.minor) }],
}

test "only an anchor with no mark is substituted, and only once" {
  outline = in_c([anchor("D7", 4), anchor("G7", 4, marks: [])])
  expect outcomes(outline, [tritone], options_for(9, substitution_percent: 100)) == ["D7:4 Db7:4"]
}

test "a ninth's tritone substitute is a ninth too" {
  outline = in_c([anchor("G9", 4, marks: []), anchor("C", 4)])
  options = options_for(2, substitution_percent: 100)
  expect outcomes(outline, [presets.tritone_substitute], options) == ["Db9:4 C:4"]
}

test "substitutions are as common as the options say" {
  (percent, fewest, most) = each((0, 0, 0), (25, 200, 300), (100, 1000, 1000))
  outline = in_c([anchor("G7", 4, marks: [])])
  results = tally(outline, [tritone], options_for(1, substitution_percent: percent))
  expect fewest <= results.times("Db7:4") <= most
}

test "every anchor, and every chord that a division makes, gets its chance" {
  anchors = ["D7", "G7", "C7", "F7"].map(symbol => anchor(symbol, 4, marks: []))
  expect outcomes(in_c(anchors), [tritone], options_for(4, substitution_percent: 100))
    == ["Ab7:4 Db7:4 Gb7:4 B7:4"]

  parts = [9, 2, 7].map(distance => Part {
    root: :semitones(distance),
    tones: :quality(qualities.dominant7),
  })

  dominants = Rule { name: "dominants", action: :precede, parts }
  expect outcomes(
    in_c([anchor("F", 4), anchor("C", 4)]),
    [dominants, tritone],
    options_for(5, substitution_percent: 100),
  ) == ["F:1 Eb7:1 Ab7:1 Db7:1 C:4"]
}

test "a substitution that clashes is rejected, and another is tried" {
  // D is a semitone above the root of D flat 7, and is a note of G minor.
  melody = Melody {
    notes: [Note { pitch: 74, start: 3, length: 1, is_accented: true }],
    clashes: [:above_any_tone(1)],
  }

  outline = Outline { ..in_c([anchor("G7", 4, marks: [])]), melody }
  expect outcomes(outline, [tritone], options_for(1, substitution_percent: 100)) == ["G7:4"]
  expect outcomes(outline, [tritone, from_minor], options_for(1, substitution_percent: 100))
    == ["Gm:4"]
}

test "a borrowed chord is elaborated in the key that it came from" {
  expect outcomes(
    in_c([anchor("F", 4, marks: [])]),
    [from_minor, fall],
    options_for(2, substitution_percent: 100),
  ) == ["Fm:2 Ddim:2"]
}

test "the unmarked part of an anchor can be substituted" {
  twice = Rule { name: "twice", action: :replace, parts: [Part {}, Part {}] }
  expect outcomes(
    in_c([anchor("F", 4)]),
    [twice, from_minor],
    options_for(2, substitution_percent: 100),
  ) == ["F:2 Fm:2"]
}

test "a substitution that changes nothing isn't recorded" {
  outline = in_c([anchor("Fm", 4, marks: [])])
  expect elaborate.expand(
    outline,
    [from_minor],
    options_for(1, substitution_percent: 100),
  ).tree.nodes.size == 1
}

test "a substitute has to be a different chord, and not only in a different key" {
  rule = Rule { ..from_minor, parts: [Part { key: :parallel(modes.minor) }] }
  options = options_for(1, substitution_percent: 100, seed: each(0..20))
  progression = elaborate.expand(in_c([anchor("G", 4, marks: [])]), [rule], options)
  expect progression.tree_text() == "0..4 G (anchor)"
}

test "a substitution never adds a repeat, on either side" {
  free = anchor("G7", 4, marks: [])
  options = options_for(each(2, 9), substitution_percent: 100)
  expect outcomes(in_c([anchor("Db7", 4), free]), [tritone], options) == ["Db7:4 G7:4"]
  expect outcomes(in_c([free, anchor("Db7", 4)]), [tritone], options) == ["G7:4 Db7:4"]

  // Dropping a note is a repeat, but adding one isn't.
  expect outcomes(in_c([free, anchor("Db", 4)]), [tritone], options) == ["G7:4 Db:4"]
  expect outcomes(in_c([anchor("Db", 4), free]), [tritone], options) == ["Db:4 Db7:4"]
}

test "a substitution may trade one repeat for another" {
  outline = in_c([anchor("G7", 4), anchor("G7", 4, marks: []), anchor("Db7", 4)])
  expect outcomes(outline, [tritone], options_for(3, substitution_percent: 100))
    == ["G7:4 Db7:4 Db7:4"]
}

test "a chord from a borrowed key is rejected if it clashes, even where the anchor was the same" {
  // B is a semitone above the seventh of C7, which is built on the tonic of C mixolydian too.
  start = each(0, 2)
  melody = Melody {
    notes: [Note { pitch: 71, start, length: 2, is_accented: true }],
    clashes: [:above_any_tone(1)],
  }

  borrowed = Part { tones: :seventh, key: :parallel(modes.mixolydian) }
  borrow = Rule { name: "borrow", action: :replace, parts: [Part {}, borrowed] }
  outline = Outline { ..in_c([anchor("C7", 4)]), melody }
  expect outcomes(outline, [borrow], options_for(2, substitution_percent: 100))
    == [if start == 0 { "C7:2 C7:2" } else { "C7:4" }]
}
