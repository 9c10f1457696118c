// Draws the arguments of `expand` at random.

import elaborate {
  Anchor, Borrowing, Clash, Count, Intervals, Length, Melody, Meter, Note, Options, Outline, Part,
  Root, Rule, Scale, Section, Share, Tones,
}
import random
import ../modes
import ../qualities

// It has a melody, but no meter, and isn't a loop.
pub fn draw_outline(edit rng: random.Rng) -> Outline {
  mode = [modes.major, modes.minor, modes.dorian][rng.below(3)]
  scale = Scale { tonic: rng.below(12), mode }
  anchors = List.filled_by(rng.between(1, 5), _ => {
    length = rng.between(3, 24)
    chord = scale.chord_on(rng.between(1, 7), notes: u8(rng.between(3, 4)))
    Anchor { chord, length, marks: List.filled_by(rng.below(3), _ => rng.below(length)) }
  })

  notes = List.filled_by(rng.below(20), _ => Note {
    pitch: rng.between(0, 127),
    start: rng.below(70),
    length: rng.between(1, 6),
    is_accented: rng.chance(0.6),
  })

  clashes = List.filled_by(rng.between(1, 2), _ => draw_clash(edit rng))
  Outline { scale, anchors, melody: Melody { notes, clashes } }
}

fn draw_clash(edit rng: random.Rng) -> Clash {
  quality = [qualities.major, qualities.minor, qualities.dominant7][rng.below(3)]
  match rng.below(5) {
    0 => :outside_chord
    1 => :above_root(quality, rng.between(-12, 24))
    2 => :above_any_tone(rng.between(-12, 24))
    else => :above_any_tone(1)
  }
}

// Its beats and its pickup are on the grid.
pub fn draw_meter(edit rng: random.Rng, grid: Length) -> Meter {
  sections = List.filled_by(rng.between(1, 3), _ => Section {
    beat: grid * rng.between(1, 3),
    groups: List.filled_by(rng.between(1, 3), _ => Count(rng.between(1, 3))),
    bars: rng.between(1, 3),
  })

  bar_length = sections[0].beat * sections[0].groups.sum()
  pickup = if rng.chance(0.5) { grid * rng.below(bar_length / grid) } else { 0 }
  Meter { sections, pickup, accents_melody: rng.chance(0.5) }
}

pub fn draw_options(edit rng: random.Rng, seed: Int) -> Options {
  Options {
    busyness: rng.below(40),
    min_length: rng.between(1, 3),
    grid: rng.between(1, 3),
    substitution_percent: rng.between(0, 100),
    seed,
  }
}

pub fn draw_intervals(edit rng: random.Rng) -> Intervals {
  Intervals.of(List.filled_by(rng.below(16), _ => rng.below(12)))
}

pub fn draw_rules(edit rng: random.Rng) -> List<Rule> {
  List.filled_by(rng.between(1, 8), index => Rule {
    name: "rule {index}",
    action: if rng.chance(0.4) { :precede } else { :replace },
    parts: List.filled_by(rng.between(1, 3), _ => draw_part(edit rng)),
    kept_share: Share(rng.between(1, 3)),
    weight: u32(rng.below(4)),
  })
}

// Many of these build the target's own chord, in its own key or in another.
fn draw_part(edit rng: random.Rng) -> Part {
  mode = if rng.chance(0.7) { modes.minor } else { draw_intervals(edit rng) }
  roots: List<Root> = [:semitones(0), :semitones(rng.between(-12, 12)), :steps(rng.between(-7, 7))]
  tones: List<Tones> = [:same, :same, :triad, :seventh, :quality(draw_intervals(edit rng))]
  keys: List<Borrowing> = [:same, :same, :home, :parallel(mode), :of_target, :on_target(mode)]
  share = Share(rng.between(1, 3))
  if rng.chance(0.3) { return Part { share } }
  Part { root: roots[rng.below(3)], tones: tones[rng.below(5)], key: keys[rng.below(6)], share }
}

// These rules are full of dominants, and of chords like them.
pub fn draw_dominant_rules(edit rng: random.Rng) -> List<Rule> {
  kinds = [qualities.dominant7, qualities.dominant9, qualities.suspended7, qualities.minor7]
  List.filled_by(rng.between(2, 6), index => Rule {
    name: "rule {index}",
    action: if rng.chance(0.7) { :precede } else { :replace },
    parts: List.filled_by(rng.between(1, 2), _ => Part {
      root: :semitones([0, 2, 5, 6, 7][rng.below(5)]),
      tones: if rng.chance(0.2) { :same } else { :quality(kinds[rng.below(4)]) },
    }),
  })
}
