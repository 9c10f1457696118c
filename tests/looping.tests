import elaborate { Length, Melody, Meter, Note, Options, Outline, Tick }
import ../presets { dominant, third_below }
import ./helpers { anchor, as_loop, bars_of, in_c, outcomes }

const plain: Options = Options { busyness: 3, min_length: 1, substitution_percent: 0 }
const substituting: Options = Options { ..plain, substitution_percent: 100 }

expect not in_c([]).is_loop

test "a loop with no anchors has no chords" {
  progression = elaborate.expand(as_loop(in_c([])), [dominant], plain)
  expect progression.chords.is_empty() and progression.shortfall == 3
}

// The C at ticks 2 to 4 becomes Am unless it's under the F, which is a semitone above Am's fifth.
fn under_an_f(start: Tick, length: Length, is_accented: Bool = true) -> Outline {
  Outline {
    ..in_c([anchor("G", 2), anchor("C", 2, marks: []), anchor("Em", 4)]),
    melody: Melody {
      notes: [Note { pitch: 65, start, length, is_accented }],
      clashes: [:above_any_tone(1)],
    },
  }
}

fn is_substituted(outline: Outline) -> Bool {
  found = outcomes(outline, [third_below], substituting)
  expect found == ["G:2 Am:2 Em:4"] or found == ["G:2 C:2 Em:4"]
  found == ["G:2 Am:2 Em:4"]
}

test "a note that's held past the end of a loop sounds over its start" {
  expect is_substituted(as_loop(under_an_f(start: 7, length: 3)))

  outline = under_an_f(start: 7, length: each(4, 20, 1 << 56))
  expect is_substituted(outline) and not is_substituted(as_loop(outline))
}

test "a note that starts after the end of a loop isn't played" {
  expect is_substituted(as_loop(under_an_f(start: each(8, 10, 1 << 56), length: 8)))
}

test "a note that's held over is accented only if it was where it started" {
  // The groups start at the even ticks.
  meter = Meter { ..bars_of([2, 2]), accents_melody: true }
  start = each(6, 7)
  outline = Outline { ..under_an_f(start, length: 5, is_accented: false), meter }
  expect is_substituted(as_loop(outline)) == (start == 7)
}
