import elaborate { Outline, Part, Progression, Rule, Scale }
import ../modes
import ../presets
import ../qualities
import ./helpers { anchor, expanded, in_c, options_for }

fn sample() -> Progression {
  dominant = Rule {
    name: "dominant",
    action: :precede,
    parts: [Part { root: :steps(4), tones: :seventh, key: :of_target }],
  }

  tritone = Rule {
    name: "tritone",
    action: :replace,
    parts: [Part { root: :semitones(6), key: :home }],
    qualities: [qualities.dominant7],
  }

  options = options_for(3, substitution_percent: 100)
  elaborate.expand(in_c([anchor("Am", 4), anchor("F", 4)]), [dominant, tritone], options)
}

test "each chord has its chain of rules" {
  progression = sample()
  expect progression.chords.map(timed => progression.explain(timed))
    == ["Am (anchor)", "F (anchor) > C7 (dominant, in F major) > Gb7 (tritone)", "F (anchor)"]
}

test "the tree shows whose time each chord took" {
  expect sample().tree_text() == """
    0..4 Am (anchor)
      0..2 Am
      2..4 C7 (dominant, in F major) before F
        2..4 Gb7 (tritone)
    4..8 F (anchor)
    """
}

test "with no anchors, the progression and its tree are written as nothing" {
  progression = expanded(in_c([]), presets.pop, options_for(2))
  expect "{progression}" == "" and progression.tree_text() == "" and progression.shortfall == 2
}

test "a long chain is written in full" {
  outline = in_c([anchor("C", 16, marks: [15])])
  progression = elaborate.expand(outline, [presets.fifth_above], options_for(5))
  expect progression.explain(progression.chords[0])
    == "C (anchor) > G (fifth above) > Dm (fifth above) > Am (fifth above) > Em (fifth above)"
}

test "a parallel key is named as a borrowed one" {
  options = options_for(1, substitution_percent: 100)
  progression = elaborate.expand(in_c([anchor("F", 4, marks: [])]), [presets.from_minor], options)
  expect progression.explain(progression.chords[0])
    == "F (anchor) > Fm (from the minor, in C minor)"
}

test "symbols are spelled for the outline's scale, even in a borrowed key" {
  // In D minor itself, this chord would be written Gb7.
  mediant = Rule {
    name: "mediant",
    action: :precede,
    parts: [
      Part {
        root: :semitones(4),
        tones: :quality(qualities.dominant7),
        key: :parallel(modes.minor),
      },
    ],
  }

  outline = Outline { scale: Scale.parse("D major"), anchors: [anchor("D", 4, marks: [3])] }
  progression = elaborate.expand(outline, [mediant], options_for(2))
  expect "{progression}" == "F#7:2 D:2"
  expect progression.explain(progression.chords[0]) == "D (anchor) > F#7 (mediant, in D minor)"
  expect progression.tree_text().lines()[1] == "  0..2 F#7 (mediant, in D minor) before D"
}
