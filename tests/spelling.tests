import elaborate { Intervals, Options, Outline, Scale }
import ../presets { dominant, two_five }
import ./helpers { anchor, bars_of, expanded, in_c, in_key, options_for }

test "the two of a tritone substitute is flat, as the substitute is" {
  outline = in_c([anchor("C", 8), anchor("C", 4)])
  options = Options { busyness: 4, min_length: 1, seed: 22 }
  progression = elaborate.expand(outline, presets.jazz, options)
  expect "{progression}" == "C:2 Abm7:2 Db7:4 C:4"
  expect progression.symbol(progression.chords[1]) == "Abm7"
  expect progression.explain(progression.chords[1])
    == "C (anchor) > G7 (dominant) > Db7 (tritone substitute) > Abm7 (related two)"
}

test "a preparation takes the letter a fifth or a second above its chord's" {
  to_b7 = in_c([anchor("C", 8), anchor("B7", 1)])
  expect "{expanded(to_b7, [dominant], options_for(3))}" == "C:4 F#7:4 B7:1"

  to_f_sharp = in_c([anchor("C", 8), anchor("F#m", 1)])
  expect "{expanded(to_f_sharp, [two_five], options_for(4))}" == "C:4 G#m7b5:2 C#7:2 F#m:1"
}

test "the scale spells a preparation whose root is its own, or would be E#" {
  in_d_flat = in_key("Db major", [anchor("Db", 8), anchor("B", 1)])
  expect "{expanded(in_d_flat, [dominant], options_for(3))}" == "Db:4 Gb7:4 B:1"

  in_e = in_key("E major", [anchor("E", 8), anchor("A#m", 1)])
  expect "{expanded(in_e, [dominant], options_for(3))}" == "E:4 F7:4 A#m:1"
}

test "the scale alone spells an anchor, whatever comes after it" {
  outline = in_c([anchor("F#7", 1), anchor("B7", 1)])
  expect "{expanded(outline, [], options_for(2))}" == "Gb7:1 B7:1"
}

test "a borrowed key is written like the chord that it's built on" {
  outline = in_key("Db major", [anchor("Db", 8), anchor("Gb", 1)])
  progression = expanded(outline, [dominant], options_for(3))
  expect "{progression}" == "Db:4 Db7:4 Gb:1"
  expect progression.explain(progression.chords[1]) == "Gb (anchor) > Db7 (dominant, in Gb major)"
}

test "a scale keeps the name that it's given, and its chords are spelled for it" {
  (name, chords) = each(("Gb major", "Gb:4 Ebm:4 B:4 Db7:4"), ("F# major", "F#:4 D#m:4 B:4 C#7:4"))
  outline = in_key(name, ["Gb", "Ebm", "Cb", "Db7"].map(symbol => anchor(symbol, 4)))
  progression = expanded(outline, [], options_for(4))
  expect "{progression}" == chords and "{progression.scale}" == name
}

test "the key of Gb major's own tonic isn't a borrowed one" {
  outline = in_key("Gb major", [anchor("Gb", 8, marks: [7])])
  progression = expanded(outline, [dominant], options_for(2))
  expect "{progression}" == "Db7:4 Gb:4"
  expect progression.explain(progression.chords[0]) == "Gb (anchor) > Db7 (dominant)"
}

test "a vamp in A dorian has F#7 as well as F#dim" {
  anchors = ["Am", "D", "Am", "D"].map(symbol => anchor(symbol, 8))
  vamp = Outline { scale: Scale.parse("A dorian"), anchors, meter: bars_of([2, 2]) }
  progression = elaborate.expand(vamp, presets.pop, Options { busyness: 16, min_length: 2 })
  expect progression.chart()
    == "| Am . C . | F#dim . Am . | D . F#7 . | Bm . Em . "
      + "| Am . Bm . | C . F#dim . | D . Bm . | F#7 . Bm . |"
}

test "a dominant on a note of the scale has that note's name" {
  built = Scale { tonic: 9, mode: Intervals.of([0, 2, 3, 5, 7, 9, 10]) }
  scale = each(Scale.parse("A dorian"), built)
  outline = Outline { scale, anchors: [anchor("Am", 8), anchor("Bm", 1)] }
  progression = expanded(outline, [dominant], options_for(3))
  expect "{progression}" == "Am:4 F#7:4 Bm:1"
  expect progression.explain(progression.chords[1]) == "Bm (anchor) > F#7 (dominant, in B minor)"
}

test "anchors on one note of the scale have one name, which the scale alone gives them too" {
  anchors = ["Gbdim", "Gb7", "Gbm", "Gb"].map(symbol => anchor(symbol, 1))
  outline = in_key("A dorian", anchors)
  progression = expanded(outline, [], options_for(4))
  expect "{progression}" == "F#dim:1 F#7:1 F#m:1 F#:1"
  expect anchors.map(given => progression.scale.symbol_of(given.chord))
    == ["F#dim", "F#7", "F#m", "F#"]
}

test "a two-five may have one root outside the scale, and one inside it" {
  outline = in_key("E dorian", [anchor("Em", 8), anchor("F#m", 1)])
  expect "{expanded(outline, [two_five], options_for(4))}" == "Em:4 G#m7b5:2 C#7:2 F#m:1"
}

test "a preparation and its key follow the name that the scale gives their chord" {
  outline = in_key("C lydian", [anchor("C", 8), anchor("F#7", 1)])
  progression = expanded(outline, [dominant], options_for(3))
  expect "{progression}" == "C:4 C#7:4 F#7:1"
  expect progression.explain(progression.chords[1]) == "F#7 (anchor) > C#7 (dominant, in F# major)"
}

test "a minor scale's raised sixth and seventh are sharp only if it has them" {
  (name, chords) = each(
    ("A melodic minor", "F#7:1 G#7:1"),
    ("A harmonic minor", "Gb7:1 G#7:1"),
    ("A minor", "Gb7:1 Ab7:1"),
  )

  outline = in_key(name, [anchor("F#7", 1), anchor("G#7", 1)])
  expect "{expanded(outline, [], options_for(2))}" == chords
}

test "a scale of eight notes has one name for each of them" {
  octatonic = Scale { tonic: 0, mode: Intervals.of([0, 1, 3, 4, 6, 7, 9, 10]) }
  anchors = ["Dbdim", "Db7", "G#7"].map(symbol => anchor(symbol, 1))
  expect "{expanded(Outline { scale: octatonic, anchors }, [], options_for(3))}"
    == "C#dim:1 C#7:1 Ab7:1"
}
