import elaborate { Options, Part, Progression, Rule }
import ../qualities
import ./helpers { anchor, in_c }

fn sample() -> Progression {
  dominant = Rule {
    name: "dominant",
    action: :precede,
    parts: [Part { root: :steps(4), tones: :seventh, key: :of_target }],
  }

  tritone = Rule {
    name: "tritone",
    action: :replace,
    parts: [Part { root: :semitones(6), key: :home }],
    qualities: [qualities.dominant7],
  }

  options = Options { busyness: 3, min_length: 1, substitution_percent: 100 }
  elaborate.expand(in_c([anchor("Am", 4), anchor("F", 4)]), [dominant, tritone], options)
}

test "each chord has its chain of rules" {
  progression = sample()
  expect progression.chords.map(timed => progression.explain(timed))
    == ["Am (anchor)", "F (anchor) > C7 (dominant, in F major) > Gb7 (tritone)", "F (anchor)"]
}

test "the tree shows whose time each chord took" {
  expect sample().tree_text() == """
    0..4 Am (anchor)
      0..2 Am
      2..4 C7 (dominant, in F major) before F
        2..4 Gb7 (tritone)
    4..8 F (anchor)
    """
}
