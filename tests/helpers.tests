// What the tests of `expand` share: ways to write its arguments, and to try it with many seeds.

import elaborate {
  Anchor, Chord, Count, Length, Melody, Meter, Note, Options, Outline, Part, Percent, Progression,
  Rule, Scale, Section, Tick,
}

pub fn anchor(symbol: Str, length: Length, marks: [Tick] = [0]) -> Anchor {
  Anchor { chord: Chord.parse(symbol), length, marks }
}

pub fn in_key(name: Str, anchors: [Anchor]) -> Outline {
  Outline { scale: Scale.parse(name), anchors }
}

pub fn in_c(anchors: [Anchor]) -> Outline { in_key("C major", anchors) }

pub fn bars_of(groups: [Count], beat: Length = 1, pickup: Tick = 0) -> Meter {
  Meter { sections: [Section { beat, groups }], pickup }
}

pub fn in_meter(meter: Meter, anchors: [Anchor]) -> Outline { Outline { ..in_c(anchors), meter } }

pub fn as_loop(outline: Outline) -> Outline { Outline { ..outline, is_loop: true } }

// Gives the outline a melody of one F. That clashes with Am, as it's a semitone above the fifth.
pub fn under_an_f(
  outline: Outline,
  start: Tick,
  length: Length,
  is_accented: Bool = true,
) -> Outline {
  notes: List<Note> = [Note { pitch: 65, start, length, is_accented }]
  Outline { ..outline, melody: Melody { notes, clashes: [:above_any_tone(1)] } }
}

// C becomes C Am. Unlike the preset "falling third", it applies on every degree.
pub const fall: Rule = Rule {
  name: "fall",
  action: :replace,
  parts: [Part {}, Part { root: :steps(-2), tones: :triad }],
}

// Unlike a caller's options, these make no substitutions unless the test asks for them.
pub fn options_for(
  busyness: Size,
  min_length: Length = 1,
  grid: Length = 1,
  substitution_percent: Percent = 0,
  seed: Int = 0,
) -> Options {
  Options { busyness, min_length, grid, substitution_percent, seed }
}

fn expand_with_seeds(
  count: Size,
  outline: Outline,
  rules: [Rule],
  options: Options,
) -> List<Progression> {
  List.filled_by(count, seed => elaborate.expand(outline, rules, Options { ..options, seed }))
}

// Returns the progression, and expects that each of the first 100 seeds gives that same one.
pub fn expanded(outline: Outline, rules: [Rule], options: Options) -> Progression {
  progressions = expand_with_seeds(100, outline, rules, options)
  for progression in progressions { expect progression == progressions[0] }
  progressions[0]
}

// Returns the different progressions that the first 100 seeds give, in alphabetical order.
pub fn outcomes(outline: Outline, rules: [Rule], options: Options) -> List<Text> {
  Set.of(expand_with_seeds(100, outline, rules, options).map(text_of)).keys().sorted()
}

// How many of the first 1,000 seeds gave each answer.
pub type Tally { counts: Map<Text, Int> }

// A progression's answer is its text, unless the test gives another function.
pub fn tally(
  outline: Outline,
  rules: [Rule],
  options: Options,
  answer_of: fn(Progression) -> Text = text_of,
) -> Tally {
  var counts = Map<Text, Int>()
  for progression in expand_with_seeds(1000, outline, rules, options) {
    counts.increment(answer_of(progression))
  }

  Tally { counts }
}

pub fn Tally.times(self, answer: Str) -> Int { @counts.get(answer) else 0 }

pub fn text_of(progression: Progression) -> Text { "{progression}" }
