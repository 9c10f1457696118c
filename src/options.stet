// What the user asks of an expansion, besides the outline and the rules.

import ./span { Length }

pub type Percent = Int where 0 <= it <= 100

pub data Options {
  // How many chords the progression should have, counting the anchors.
  busyness: Size,
  // No chord is shorter than this many ticks.
  min_length: Length,
  // A chord is only divided at a multiple of this many ticks, such as a beat.
  grid: Length = 1,
  // The chance that substitutions are tried on each anchor, and on each chord that a division
  // makes.
  substitution_percent: Percent = 25,
  // The same inputs and seed give the same progression.
  seed: Int = 0,
}
