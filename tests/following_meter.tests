import elaborate { Meter, Options, Outline, Part, Position, Progression, Rule, Section }
import ../presets { falling_third }
import ./helpers { anchor, bars_of, expanded, in_c, in_meter, options_for, under_an_f }

fn in_four(length: Int, pickup: Int = 0) -> Outline {
  in_meter(bars_of([2, 2], pickup: pickup), [anchor("C", length)])
}

fn start_of(progression: Progression, index: Size) -> Position? {
  progression.position(progression.chords[index])
}

test "a cut goes to a barline, or else to the start of a group" {
  (outline, chords) = each(
    (in_meter(bars_of([3]), [anchor("C", 9)]), "C:6 Am:3"),
    (in_c([anchor("C", 9)]), "C:5 Am:4"),
    (in_meter(bars_of([2, 3]), [anchor("C", 5)]), "C:2 Am:3"),
    (in_meter(bars_of([3, 2]), [anchor("C", 5)]), "C:3 Am:2"),
  )

  expect "{expanded(outline, [falling_third], options_for(2))}" == chords
}

test "three bars become three chords of a bar each" {
  options = options_for(3, min_length: 4)
  metered = expanded(in_four(12), [presets.repeat], options)
  expect "{metered}" == "C:4 C:4 C:4" and metered.shortfall == 0

  free = expanded(in_c([anchor("C", 12)]), [presets.repeat], options)
  expect "{free}" == "C:6 C:6" and free.shortfall == 1
}

test "the cut that's nearest to a strong tick is placed first" {
  outline = in_meter(bars_of([2, 2]), [anchor("C", 12), anchor("F", 4)])
  expect "{expanded(outline, [presets.two_five], options_for(4))}" == "C:4 Gm7:4 C7:4 F:4"
  expect "{expanded(in_four(8), [presets.neighbor], options_for(3))}" == "C:2 F:2 C:4"
}

test "a tie goes to the later tick and then to the earlier cut, and no other placing is tried" {
  thrice = Rule { ..presets.repeat, parts: [Part {}, Part {}, Part {}] }
  options = options_for(3)

  // The ideal places are 4 and 8, and the only barline is at 6.
  expect "{expanded(in_meter(bars_of([6]), [anchor("C", 12)]), [thrice], options)}" == "C:6 C:2 C:4"

  // The second cut takes the barline at 9, which leaves the first to the one at 3.
  expect "{expanded(in_meter(bars_of([6], pickup: 3), [anchor("C", 12)]), [thrice], options)}"
    == "C:3 C:6 C:3"

  // The second cut takes the barline at 4, and the first has no tick that's 3 from both 0 and 4.
  long_last = Rule { ..thrice, parts: [Part {}, Part {}, Part { share: 4 }] }
  outline = in_meter(bars_of([8], pickup: 4), [anchor("C", 12)])
  expect "{expanded(outline, [long_last], Options { ..options, min_length: 3 })}" == "C:12"
}

test "a pickup moves the barlines" {
  progression = expanded(in_four(5, pickup: 1), [falling_third], options_for(2))
  expect "{progression}" == "C:1 Am:4" and progression.chart() == "| C | Am . . . |"
  expect start_of(progression, 0) == Position { bar: 0, beat: 4, ticks: 0 }
  expect "{expanded(in_four(5, pickup: 1), [falling_third], options_for(2, min_length: 2))}"
    == "C:3 Am:2"
}

test "a rule doesn't fit if a chord would hold across a barline from mid-bar" {
  progression = expanded(in_four(5), [falling_third], options_for(2, min_length: 2))
  expect "{progression}" == "C:5" and progression.shortfall == 1
}

test "the meter may change, and its last section goes on to the end" {
  sections: List<Section> = [
    Section { beat: 1, groups: [2, 2], bars: 1 },
    Section { beat: 1, groups: [2], bars: 1 },
    Section { beat: 1, groups: [3] },
  ]

  progression =
    expanded(in_meter(Meter { sections }, [anchor("C", 9)]), [falling_third], options_for(2))
  expect "{progression}" == "C:4 Am:5" and progression.chart() == "| C . . . | Am . | . . . |"
  expect start_of(progression, 1) == Position { bar: 2, beat: 1, ticks: 0 }
}

test "a beat is divided on the grid" {
  outline = in_meter(bars_of([2, 2], beat: 4), [anchor("C", 4)])
  progression = expanded(outline, [falling_third], options_for(2, grid: 2))
  expect "{progression}" == "C:2 Am:2" and progression.chart() == "| C,Am |"
  expect start_of(progression, 1) == Position { bar: 1, beat: 1, ticks: 2 }
}

fn two_bars(accents_melody: Bool) -> Outline {
  in_meter(Meter { ..bars_of([2, 2]), accents_melody }, [anchor("C", 8)])
}

test "the meter can accent the notes that start on a barline or with a group" {
  start = each(4, 6)
  expect not bars_of([2, 2]).accents_melody

  unaccented = under_an_f(two_bars(accents_melody: false), start, length: 1, is_accented: false)
  expect "{expanded(unaccented, [falling_third], options_for(2))}" == "C:4 Am:4"

  outline = under_an_f(two_bars(accents_melody: true), start, length: 1, is_accented: false)
  accented = expanded(outline, [falling_third], options_for(2))
  expect "{accented}" == "C:8" and accented.shortfall == 1
}

test "a note that starts on a weaker tick is accented only if it's flagged" {
  (is_accented, chords) = each((false, "C:4 Am:4"), (true, "C:8"))
  outline = under_an_f(two_bars(each(true, false)), start: 5, length: 2, is_accented)
  expect "{expanded(outline, [falling_third], options_for(2))}" == chords
}

test "a long anchor takes no time for each of its bars" {
  progression = expanded(in_four(1 << 56), [falling_third], options_for(2))
  expect "{progression}" == "C:{1 << 55} Am:{1 << 55}"
  expect start_of(progression, 1) == Position { bar: (1 << 53) + 1, beat: 1, ticks: 0 }
}
