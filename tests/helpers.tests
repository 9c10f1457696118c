import elaborate { Anchor, Chord, Length, Options, Outline, Rule, Scale, Tick }

pub fn anchor(symbol: Str, length: Length, marks: [Tick] = [0]) -> Anchor {
  Anchor { chord: Chord.parse(symbol), length, marks }
}

pub fn in_c(anchors: [Anchor]) -> Outline { Outline { scale: Scale.parse("C major"), anchors } }

// Returns the different progressions that the first 100 seeds give, in alphabetical order.
pub fn outcomes(outline: Outline, rules: [Rule], options: Options) -> List<Text> {
  var found = Set<Text>()
  for seed in 0..100 {
    found.add("{elaborate.expand(outline, rules, Options { ..options, seed })}")
  }

  found.keys().sorted()
}

pub fn busyness(chords: Size) -> Options { Options { busyness: chords, min_length: 1 } }
