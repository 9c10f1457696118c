import elaborate {
  Anchor, Chord, Count, Length, Meter, Options, Outline, Rule, Scale, Section, Tick,
}

pub fn anchor(symbol: Str, length: Length, marks: [Tick] = [0]) -> Anchor {
  Anchor { chord: Chord.parse(symbol), length, marks }
}

pub fn in_c(anchors: [Anchor]) -> Outline { Outline { scale: Scale.parse("C major"), anchors } }

pub fn bars_of(groups: [Count], beat: Length = 1, pickup: Tick = 0) -> Meter {
  Meter { sections: [Section { beat, groups }], pickup }
}

pub fn in_meter(meter: Meter, anchors: [Anchor]) -> Outline { Outline { ..in_c(anchors), meter } }

pub fn as_loop(outline: Outline) -> Outline { Outline { ..outline, is_loop: true } }

// Returns the different progressions that the first 100 seeds give, in alphabetical order.
pub fn outcomes(outline: Outline, rules: [Rule], options: Options) -> List<Text> {
  var found = Set<Text>()
  for seed in 0..100 {
    found.add("{elaborate.expand(outline, rules, Options { ..options, seed })}")
  }

  found.keys().sorted()
}

pub fn busyness(chords: Size) -> Options { Options { busyness: chords, min_length: 1 } }
