import elaborate { Meter, Outline, Part, Position, Rule }
import ../presets { dominant, falling_third, neighbor, repeat, third_below, two_five }
import ./helpers {
  anchor, as_loop, bars_of, in_c, in_meter, options_for, outcomes, tally, under_an_f,
}

expect not in_c([]).is_loop

test "a loop with no anchors has no chords" {
  progression = elaborate.expand(as_loop(in_c([])), [dominant], options_for(3))
  expect progression.chords.is_empty() and progression.shortfall == 3
}

// The C at ticks 2 to 4 becomes Am, unless that would clash.
fn g_c_em() -> Outline {
  in_c([anchor("G", 2), anchor("C", 2, marks: []), anchor("Em", 4)])
}

fn is_substituted(outline: Outline) -> Bool {
  found = outcomes(outline, [third_below], options_for(3, substitution_percent: 100))
  expect found == ["G:2 Am:2 Em:4"] or found == ["G:2 C:2 Em:4"]
  found == ["G:2 Am:2 Em:4"]
}

test "a note that's held past the end of a loop sounds over its start" {
  expect is_substituted(as_loop(under_an_f(g_c_em(), start: 7, length: 3)))

  outline = under_an_f(g_c_em(), start: 7, length: each(4, 20, 1 << 56))
  expect is_substituted(outline) and not is_substituted(as_loop(outline))
}

test "a note that starts after the end of a loop isn't played" {
  expect is_substituted(as_loop(under_an_f(g_c_em(), start: each(8, 10, 1 << 56), length: 8)))
}

test "a note that's held over is accented only if it was where it started" {
  // The groups start at the even ticks.
  meter = Meter { ..bars_of([2, 2]), accents_melody: true }
  start = each(6, 7)
  outline = Outline { ..under_an_f(g_c_em(), start, length: 5, is_accented: false), meter }
  expect is_substituted(as_loop(outline)) == (start == 7)
}

test "a division that makes the first chord repeat the last is a last resort" {
  outline = in_c([anchor("Am", 4), anchor("C", 8)])
  expect outcomes(as_loop(outline), [falling_third], options_for(3)) == ["Am:2 F:2 C:8"]
  expect outcomes(outline, [falling_third], options_for(3)) == ["Am:4 C:4 Am:4"]

  short = in_c([anchor("Am", 1), anchor("C", 8)])
  expect outcomes(as_loop(short), [falling_third], options_for(3)) == ["Am:1 C:4 Am:4"]
}

test "a substitution at either end never makes the first chord repeat the last" {
  (fixed, free) = (anchor("Am", 4), anchor("C", 4, marks: []))
  outline = in_c([fixed, anchor("G", 4), free])
  options = options_for(3, substitution_percent: 100)
  expect outcomes(as_loop(outline), [third_below], options) == ["Am:4 G:4 C:4"]
  expect outcomes(outline, [third_below], options) == ["Am:4 G:4 Am:4"]

  reversed = in_c([free, anchor("G", 4), fixed])
  expect outcomes(as_loop(reversed), [third_below], options) == ["C:4 G:4 Am:4"]
  expect outcomes(reversed, [third_below], options) == ["Am:4 G:4 Am:4"]
}

test "a loop of one chord already repeats itself" {
  free = as_loop(in_c([anchor("C", 8, marks: [])]))
  expect outcomes(free, [third_below], options_for(1, substitution_percent: 100)) == ["Am:8"]

  // C F C has one repeat too, where C C has two.
  outline = as_loop(in_c([anchor("C", 8)]))
  expect outcomes(outline, [neighbor, repeat], options_for(3)) == ["C:2 F:2 C:4"]
  expect outcomes(outline, [neighbor, falling_third], options_for(3)).has("C:2 F:2 C:4")
}

test "in a loop of one chord, the new chords are each other's only neighbors" {
  outline = as_loop(in_c([anchor("C", 8, marks: [])]))
  fourth_above = Part { root: :steps(3), tones: :triad }
  away = Rule { name: "away", action: :replace, parts: [fourth_above, fourth_above] }
  expect outcomes(outline, [away], options_for(2)) == ["F:4 F:4"]

  // F F has two repeats as it goes round, where C had one.
  expect outcomes(outline, [away, falling_third], options_for(2)) == ["C:4 Am:4"]
}

test "in a loop of one chord, the join counts as just one repeat" {
  outline = as_loop(in_c([anchor("C", 8)]))
  parts = [0, 0, 5, 5].map(steps => Part { root: :steps(steps), tones: :triad })
  pairs = Rule { name: "pairs", action: :replace, parts }
  expect outcomes(outline, [pairs], options_for(4)) == ["C:2 C:2 Am:2 Am:2"]

  // That ends the repeat at the join but starts two others, so it's a last resort.
  expect not outcomes(outline, [pairs, falling_third], options_for(4)).has("C:2 C:2 Am:2 Am:2")
}

test "the last chord gets another turn when the first changes" {
  // C Am would be a repeat until Am has become F Am, and then it goes before the shorter G.
  enter = Rule { ..falling_third, parts: falling_third.parts.reversed(), degrees: [6] }
  leave = Rule { ..falling_third, degrees: [1, 5] }
  outline = as_loop(in_c([anchor("Am", 4, marks: [3]), anchor("G", 2), anchor("C", 8)]))
  expect outcomes(outline, [enter, leave], options_for(5)) == ["F:2 Am:2 G:2 C:4 Am:4"]
}

test "the first chord may be prepared at the end of the last chord's time" {
  outline = in_c([anchor("C", 4), anchor("F", 8)])
  expect outcomes(as_loop(outline), [dominant], options_for(3)) == ["C:4 F:4 G7:4"]
  expect outcomes(outline, [dominant], options_for(3)) == ["C:2 C7:2 F:8"]

  progression = elaborate.expand(as_loop(outline), [dominant], options_for(3))
  expect progression.explain(progression.chords[2]) == "C (anchor) > G7 (dominant)"
  expect progression.tree_text() == """
    0..4 C (anchor)
    4..12 F (anchor)
      4..8 F
      8..12 G7 (dominant) before C
    """
}

test "a loop of one chord prepares itself" {
  outline = in_c([anchor("C", 8)])
  options = options_for(2)
  expect outcomes(as_loop(outline), [dominant], options) == ["C:4 G7:4"]
  expect outcomes(outline, [dominant], options) == ["C:8"]
  expect elaborate.expand(outline, [dominant], options).shortfall == 1
}

test "a loop of one chord is as likely to be prepared at either end" {
  outline = as_loop(in_c([anchor("C", 8, marks: [])]))
  options = options_for(2)
  expect outcomes(outline, [dominant], options) == ["C:4 G7:4", "G7:4 C:4"]
  expect 450 <= tally(outline, [dominant], options).times("C:4 G7:4") <= 550
}

test "a turnaround has the odds of any other preparation" {
  outline = as_loop(in_c([anchor("C", 1), anchor("F", 4, marks: [])]))
  results = tally(outline, [dominant, falling_third], options_for(3))
  expect 450 <= results.times("C:1 F:2 Dm:2") <= 550
  expect 200 <= results.times("C:1 C7:2 F:2") <= 300
  expect 200 <= results.times("C:1 F:2 G7:2") <= 300
}

test "a turnaround follows the meter" {
  outline = as_loop(in_meter(bars_of([3]), [anchor("C", 3), anchor("F", 9)]))
  options = options_for(4, seed: each(0..20))
  expect elaborate.expand(outline, [two_five], options).chart()
    == "| C . . | F . . | Dm7 . . | G7 . . |"
}

test "a loop leads back to its pickup" {
  outline = as_loop(in_meter(bars_of([2, 2], pickup: 1), [anchor("G7", 1), anchor("C", 7)]))
  progression = elaborate.expand(outline, [dominant], options_for(3, seed: each(0..20)))
  expect "{progression}" == "G7:1 C:4 D7:3" and progression.chart() == "| G7 | C . . . | D7 . . |"
  expect progression.position(progression.chords[2]) == Position { bar: 2, beat: 1, ticks: 0 }
}

test "there's no turnaround unless a rule prepares the start" {
  outline = as_loop(in_c([anchor("C", 4), anchor("F", 8)]))
  expect outcomes(outline, [Rule { ..dominant, degrees: [4] }], options_for(3)) == ["C:2 C7:2 F:8"]
  expect outcomes(outline, [dominant], options_for(2)) == ["C:4 F:8"]
}

test "later rules don't undo a turnaround" {
  to_tonic = Rule { ..dominant, degrees: [1] }
  options = options_for(4)

  // Neither Am nor Em may come between G7 and C, which leaves only a repeat of G7.
  enter = Rule { ..falling_third, parts: falling_third.parts.reversed(), degrees: [1] }
  leave = Rule { ..falling_third, degrees: [5] }
  outline = as_loop(in_c([anchor("C", 6, marks: [5]), anchor("F", 8)]))
  expect outcomes(outline, [to_tonic, enter, leave], options) == ["G7:3 C:3 F:4 G7:4"]
}
