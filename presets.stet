// Rules to start from. Vary one by copying it, as in `Rule { ..presets.dominant, weight: 9 }`. The
// examples are in C major.

pub module

import ./elaborate { Part, Rule }
import ./modes
import ./qualities

const dominant_of_target: Part = Part {
  root: :steps(4),
  tones: :quality(qualities.dominant7),
  key: :of_target,
}

// C becomes G C, and G becomes Dm G.
pub const fifth_above: Rule = Rule {
  name: "fifth above",
  action: :precede,
  parts: [Part { root: :steps(4), tones: :triad }],
  weight: 3,
}

// C becomes F C.
pub const plagal: Rule = Rule {
  name: "plagal",
  action: :precede,
  parts: [Part { root: :steps(3), tones: :triad }],
  degrees: [1],
}

// G becomes F G, and Am becomes G Am.
pub const step_below: Rule = Rule {
  name: "step below",
  action: :precede,
  parts: [Part { root: :steps(-1), tones: :triad }],
  degrees: [5, 6],
  weight: 2,
}

// C becomes C Am.
pub const falling_third: Rule = Rule {
  name: "falling third",
  action: :replace,
  parts: [Part {}, Part { root: :steps(-2), tones: :triad }],
  degrees: [1, 4, 6],
  weight: 2,
}

// C becomes C F C, which suits an anchor that's marked at both ends.
pub const neighbor: Rule = Rule {
  name: "neighbor",
  action: :replace,
  parts: [Part {}, Part { root: :steps(3), tones: :triad }, Part { share: 2 }],
  degrees: [1, 5],
}

// F becomes Dm.
pub const third_below: Rule = Rule {
  name: "third below",
  action: :replace,
  parts: [Part { root: :steps(-2), tones: :triad }],
  degrees: [1, 4],
}

// Dm becomes A7 Dm.
pub const dominant: Rule = Rule {
  name: "dominant",
  action: :precede,
  parts: [dominant_of_target],
  weight: 2,
}

// F becomes Gm7 C7 F, and Am becomes Bm7b5 E7 Am.
pub const two_five: Rule = Rule {
  name: "two-five",
  action: :precede,
  parts: [Part { root: :steps(1), tones: :seventh, key: :of_target }, dominant_of_target],
  kept_share: 2,
  weight: 3,
}

// G7 becomes Dm7 G7.
pub const related_two: Rule = Rule {
  name: "related two",
  action: :precede,
  parts: [Part { root: :semitones(7), tones: :quality(qualities.minor7) }],
  qualities: [qualities.dominant7, qualities.dominant9],
  weight: 4,
}

// Cmaj7 becomes Cmaj7 Fmaj7.
pub const rising_fourth: Rule = Rule {
  name: "rising fourth",
  action: :replace,
  parts: [Part {}, Part { root: :steps(3), tones: :seventh }],
  degrees: [1, 2, 3, 6],
}

// G7 becomes Db7.
pub const tritone_substitute: Rule = Rule {
  name: "tritone substitute",
  action: :replace,
  parts: [Part { root: :semitones(6) }],
  qualities: [qualities.dominant7, qualities.dominant9],
  degrees: [5],
}

// F becomes Fm, and Am becomes Ab.
pub const from_minor: Rule = Rule {
  name: "from the minor",
  action: :replace,
  parts: [Part { root: :steps(0), tones: :triad, key: :parallel(modes.minor) }],
  degrees: [4, 6],
}

// C becomes C C, which is a last resort, like any repeat. Under a busy melody, every long
// replacement may clash, and this makes shorter chords for the other rules to work on.
pub const repeat: Rule = Rule { name: "repeat", action: :replace, parts: [Part {}, Part {}] }

// These only bring in triads of the outline's scale.
pub const diatonic: List<Rule> = [
  fifth_above,
  plagal,
  step_below,
  falling_third,
  neighbor,
  third_below,
  repeat,
]

pub const pop: List<Rule> = diatonic + [dominant, from_minor]

pub const jazz: List<Rule> = [
  dominant,
  two_five,
  related_two,
  rising_fourth,
  tritone_substitute,
  repeat,
]
