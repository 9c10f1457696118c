import elaborate { Length, Melody, Meter, Note, Options, Outline, Rule, Tick }
import ../presets { dominant, falling_third, neighbor, repeat, third_below }
import ./helpers { anchor, as_loop, bars_of, in_c, outcomes }

const plain: Options = Options { busyness: 3, min_length: 1, substitution_percent: 0 }
const substituting: Options = Options { ..plain, substitution_percent: 100 }

expect not in_c([]).is_loop

test "a loop with no anchors has no chords" {
  progression = elaborate.expand(as_loop(in_c([])), [dominant], plain)
  expect progression.chords.is_empty() and progression.shortfall == 3
}

// The C at ticks 2 to 4 becomes Am unless it's under the F, which is a semitone above Am's fifth.
fn under_an_f(start: Tick, length: Length, is_accented: Bool = true) -> Outline {
  Outline {
    ..in_c([anchor("G", 2), anchor("C", 2, marks: []), anchor("Em", 4)]),
    melody: Melody {
      notes: [Note { pitch: 65, start, length, is_accented }],
      clashes: [:above_any_tone(1)],
    },
  }
}

fn is_substituted(outline: Outline) -> Bool {
  found = outcomes(outline, [third_below], substituting)
  expect found == ["G:2 Am:2 Em:4"] or found == ["G:2 C:2 Em:4"]
  found == ["G:2 Am:2 Em:4"]
}

test "a note that's held past the end of a loop sounds over its start" {
  expect is_substituted(as_loop(under_an_f(start: 7, length: 3)))

  outline = under_an_f(start: 7, length: each(4, 20, 1 << 56))
  expect is_substituted(outline) and not is_substituted(as_loop(outline))
}

test "a note that starts after the end of a loop isn't played" {
  expect is_substituted(as_loop(under_an_f(start: each(8, 10, 1 << 56), length: 8)))
}

test "a note that's held over is accented only if it was where it started" {
  // The groups start at the even ticks.
  meter = Meter { ..bars_of([2, 2]), accents_melody: true }
  start = each(6, 7)
  outline = Outline { ..under_an_f(start, length: 5, is_accented: false), meter }
  expect is_substituted(as_loop(outline)) == (start == 7)
}

test "a division that makes the first chord repeat the last is a last resort" {
  outline = in_c([anchor("Am", 4), anchor("C", 8)])
  expect outcomes(as_loop(outline), [falling_third], plain) == ["Am:2 F:2 C:8"]
  expect outcomes(outline, [falling_third], plain) == ["Am:4 C:4 Am:4"]

  short = in_c([anchor("Am", 1), anchor("C", 8)])
  expect outcomes(as_loop(short), [falling_third], plain) == ["Am:1 C:4 Am:4"]
}

test "a substitution at either end never makes the first chord repeat the last" {
  (fixed, free) = (anchor("Am", 4), anchor("C", 4, marks: []))
  outline = in_c([fixed, anchor("G", 4), free])
  expect outcomes(as_loop(outline), [third_below], substituting) == ["Am:4 G:4 C:4"]
  expect outcomes(outline, [third_below], substituting) == ["Am:4 G:4 Am:4"]

  reversed = in_c([free, anchor("G", 4), fixed])
  expect outcomes(as_loop(reversed), [third_below], substituting) == ["C:4 G:4 Am:4"]
  expect outcomes(reversed, [third_below], substituting) == ["Am:4 G:4 Am:4"]
}

test "a loop of one chord already repeats itself" {
  free = as_loop(in_c([anchor("C", 8, marks: [])]))
  expect outcomes(free, [third_below], Options { ..substituting, busyness: 1 }) == ["Am:8"]

  // C F C has one repeat too, where C C has two.
  outline = as_loop(in_c([anchor("C", 8)]))
  expect outcomes(outline, [neighbor, repeat], plain) == ["C:2 F:2 C:4"]
  expect outcomes(outline, [neighbor, falling_third], plain).has("C:2 F:2 C:4")
}

test "the last chord gets another turn when the first changes" {
  // C Am would be a repeat until Am has become F Am, and then it goes before the shorter G.
  enter = Rule { ..falling_third, parts: falling_third.parts.reversed(), degrees: [6] }
  leave = Rule { ..falling_third, degrees: [1, 5] }
  outline = as_loop(in_c([anchor("Am", 4, marks: [3]), anchor("G", 2), anchor("C", 8)]))
  expect outcomes(outline, [enter, leave], Options { ..plain, busyness: 5 })
    == ["F:2 Am:2 G:2 C:4 Am:4"]
}
