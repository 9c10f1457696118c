// A caller may keep a seed to get the same accompaniment again. These fail if a change to the
// search alters what a seed gives, even if the new progression keeps every rule.

import elaborate { Melody, Note, Options, Outline }
import ../presets
import ./helpers { anchor, bars_of, in_c, in_meter }

test "without a meter, each seed gives its recorded progression" {
  (seed, chords) = each(
    (0, "C:5 Am:5 Em7b5:2 A7:3 Dm:4 G7:4 Am:3 Dm7:4 G7:3"),
    (1, "C:6 Bbm7:2 Eb7:2 Ab7:4 Dm:5 G7:3 C:4 Ab7:4 G7:3"),
    (2, "C:5 Gm7:3 C7:2 F:5 Dm:4 G7:4 C:3 D7:4 G7:3"),
    (3, "C:6 Gm7:2 Gb7:2 C7:4 F:5 G7:3 C:4 F:4 G7:3"),
  )

  outline = in_c([anchor("C", 19), anchor("G7", 14)])
  options = Options { busyness: 9, min_length: 2, grid: 1 + seed % 2, seed }
  expect "{elaborate.expand(outline, presets.pop + presets.jazz, options)}" == chords
}

test "with a meter and a melody, each seed gives its recorded progression" {
  (seed, chords) = each(
    (0, "Am:1 F:4 Fm:4 Am:4 Gb7:2 Gm7:2 C7:4 F:4"),
    (1, "Db7:1 G7:4 C:2 Em:2 Am:4 Gm:4 A7:4 Dm7:4"),
    (2, "Dm:1 G:4 C:4 Am:4 Dm7:2 G7:2 C:4 F:4"),
    (3, "G:1 Am:4 Em:4 Am:4 Db7:4 Gb7:4 C7:2 F:2"),
  )

  outline = Outline {
    ..in_meter(bars_of([2, 2], pickup: 1), [anchor("C", 9, marks: []), anchor("Am", 16)]),
    melody: Melody {
      notes: [Note { pitch: 72, start: 23, length: 9, is_accented: true }],
      clashes: [:above_any_tone(1)],
    },
  }

  options = Options { busyness: 8, min_length: 1, seed }
  expect "{elaborate.expand(outline, presets.pop + presets.jazz, options)}" == chords
}
