import elaborate { Anchor, Options, Outline, Progression, Rule, Scale }
import ../presets { dominant, two_five }
import ./helpers { anchor, in_c }

// These outlines give the same chords for every seed.
fn expanded(scale: Str, anchors: [Anchor], rules: [Rule], busyness: Size) -> Progression {
  options = Options { busyness, min_length: 1, substitution_percent: 0, seed: each(0..10) }
  elaborate.expand(Outline { scale: Scale.parse(scale), anchors }, rules, options)
}

test "the two of a tritone substitute is flat, as the substitute is" {
  outline = in_c([anchor("C", 8), anchor("C", 4)])
  options = Options { busyness: 4, min_length: 1, seed: 22 }
  progression = elaborate.expand(outline, presets.jazz, options)
  expect "{progression}" == "C:2 Abm7:2 Db7:4 C:4"
  expect progression.symbol(progression.chords[1]) == "Abm7"
  expect progression.explain(progression.chords[1])
    == "C (anchor) > G7 (dominant) > Db7 (tritone substitute) > Abm7 (related two)"
}

test "a preparation takes the letter a fifth or a second above its chord's" {
  expect "{expanded("C major", [anchor("C", 8), anchor("B7", 1)], [dominant], 3)}"
    == "C:4 F#7:4 B7:1"
  expect "{expanded("C major", [anchor("C", 8), anchor("F#m", 1)], [two_five], 4)}"
    == "C:4 G#m7b5:2 C#7:2 F#m:1"
}

test "the scale spells a preparation whose root is its own, or would be E#" {
  expect "{expanded("Db major", [anchor("Db", 8), anchor("B", 1)], [dominant], 3)}"
    == "Db:4 Gb7:4 B:1"
  expect "{expanded("E major", [anchor("E", 8), anchor("A#m", 1)], [dominant], 3)}"
    == "E:4 F7:4 A#m:1"
}

test "a played chord's symbol is the one that the progression writes" {
  progression = expanded("D major", [anchor("F#m", 4)], [], 1)
  timed = progression.chords[0]
  expect progression.symbol(timed) == "F#m" and "{timed.chord}" == "Gbm"
}

test "a borrowed key is written like the chord that it's built on" {
  progression = expanded("Db major", [anchor("Db", 8), anchor("Gb", 1)], [dominant], 3)
  expect "{progression}" == "Db:4 Db7:4 Gb:1"
  expect progression.explain(progression.chords[1]) == "Gb (anchor) > Db7 (dominant, in Gb major)"
}

test "a scale keeps the name that it's given, and its chords are spelled for it" {
  (name, chords) = each(("Gb major", "Gb:4 Ebm:4 B:4 Db7:4"), ("F# major", "F#:4 D#m:4 B:4 C#7:4"))
  progression = expanded(name, ["Gb", "Ebm", "Cb", "Db7"].map(symbol => anchor(symbol, 4)), [], 4)
  expect "{progression}" == chords and "{progression.scale}" == name
}

test "the key of Gb major's own tonic isn't a borrowed one" {
  progression = expanded("Gb major", [anchor("Gb", 8, marks: [7])], [dominant], 2)
  expect "{progression}" == "Db7:4 Gb:4"
  expect progression.explain(progression.chords[0]) == "Gb (anchor) > Db7 (dominant)"
}
