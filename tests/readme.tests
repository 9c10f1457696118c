// The examples in README.md, in its order. When one changes there, change it here too.

import elaborate { Melody, Note, Options, Outline, Part, Position, Rule, Scale }
import ../modes
import ../presets
import ./helpers { anchor, bars_of, expanded, in_c, in_key, in_meter, options_for }

test "the README's example gives the chords that it shows" {
  outline = Outline {
    ..in_c([anchor("C", 8), anchor("F", 8), anchor("C", 4, marks: [0, 3])]),
    melody: Melody {
      notes: [Note { pitch: 74, start: 14, length: 2, is_accented: true }],
      clashes: [:above_any_tone(1)],
    },
  }

  options = Options { busyness: 7, min_length: 2, seed: 1 }
  progression = elaborate.expand(outline, presets.jazz, options)
  expect "{progression}" == "C:4 Gm7:2 Gb7:2 F:4 Dm7:2 G7:2 C:4"

  lines = progression.chords.map(
    timed => "{timed.span.start} {timed.chord.voicing(48)} {progression.explain(timed)}"
  )

  expect lines.join("\n") == """
    0 [48, 52, 55] C (anchor)
    4 [55, 58, 62, 65] F (anchor) > Gm7 (two-five, in F major)
    6 [54, 58, 61, 64] F (anchor) > C7 (two-five, in F major) > Gb7 (tritone substitute, in F major)
    8 [53, 57, 60] F (anchor)
    12 [50, 53, 57, 60] C (anchor) > Dm7 (two-five)
    14 [55, 59, 62, 65] C (anchor) > G7 (two-five)
    16 [48, 52, 55] C (anchor)
    """
}

// These are the defaults that README.md gives.
expect Options { busyness: 1, min_length: 1 }
  == Options { busyness: 1, min_length: 1, grid: 1, substitution_percent: 25, seed: 0 }

test "the README's waltz gives the chart that it shows" {
  anchors = [anchor("G7", 1), anchor("C", 9), anchor("F", 6), anchor("C", 3, marks: [0, 2])]
  options = Options { busyness: 8, min_length: 1, seed: 1 }
  progression = elaborate.expand(in_meter(bars_of([3], pickup: 1), anchors), presets.pop, options)
  expect progression.chart() == "| G7 | C . Ab | F . . | C . . | F . . | G7 . . | C . . |"
  expect progression.position(progression.chords[2]) == Position { bar: 1, beat: 3, ticks: 0 }
}

test "the README's loop gives the turnaround that it shows" {
  anchors = [anchor("Am", 4), anchor("F", 4), anchor("Dm", 8)]
  cue = Outline { scale: Scale.parse("A minor"), anchors, meter: bars_of([2, 2]), is_loop: true }
  progression = elaborate.expand(cue, presets.jazz, Options { busyness: 5, min_length: 2, seed: 1 })
  expect progression.chart() == "| Am . . . | F . . . | Dm . . . | Bm7b5 . E7 . |"
  expect progression.explain(progression.chords[4]) == "Am (anchor) > E7 (two-five)"
}

test "the README's own rule precedes the tonic with a chord from the parallel minor" {
  backdoor = Rule {
    name: "backdoor",
    action: :precede,
    parts: [Part { root: :steps(-1), tones: :seventh, key: :parallel(modes.minor) }],
    degrees: [1],
  }

  progression = expanded(in_c([anchor("C", 8, marks: [7])]), [backdoor], options_for(2))
  expect "{progression}" == "Bb7:4 C:4"
  expect progression.explain(progression.chords[0]) == "C (anchor) > Bb7 (backdoor, in C minor)"
}

test "a played chord's symbol is the one that the progression writes" {
  outline = in_key("D major", [anchor("F#m", 4)])
  progression = expanded(outline, [], options_for(1))
  timed = progression.chords[0]
  expect progression.symbol(timed) == "F#m" and "{timed.chord}" == "Gbm"
}
