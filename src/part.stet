// One chord of a rule, described relative to the chord that the rule is applied to: its target.

import ../modes
import ./chord { Chord }
import ./pitch { Intervals, PitchClass, major_third, minor_third, perfect_fifth, transpose }
import ./scale { Degree, Scale }

// A chord, and the key in which rules go on to elaborate it.
pub data Harmony { chord: Chord, key: Scale }

// How far above the target's root the new root is. Steps are those of the part's key, so a fifth is
// 4 steps. A negative number goes down.
pub type Root = steps(Int) | semitones(Int)

// What's built on the new root. A triad or a seventh takes its notes from the part's key.
pub type Tones = triad | seventh | same | quality(Intervals)

// The key that the part is built in.
pub type Borrowing =
  // The target's key.
  | same
  // The outline's scale.
  | home
  // This mode, on the tonic of the target's key.
  | parallel(Intervals)
  // The major or minor key whose tonic chord the target is.
  | of_target
  // This mode, on the target's root.
  | on_target(Intervals)

pub type Share = u32 where it >= 1

// With all its defaults, a part is the target itself.
pub data Part {
  root: Root = :semitones(0),
  tones: Tones = :same,
  key: Borrowing = :same,
  // Its share of the time, relative to the rule's other chords.
  share: Share = 1,
}

// Returns none if the part means nothing for this target, as when it counts steps from a root that
// isn't in the key.
pub fn Part.build(self, target: Harmony, home: Scale) -> Harmony? {
  key = try borrowed_key(@key, target, home)
  root = match @root {
    :steps(steps) => key.note(try degree_in(key, target), steps)
    :semitones(distance) => transpose(target.chord.root, distance)
  }

  chord = match @tones {
    :triad => key.chord_on(try key.degree_of(root), notes: 3)
    :seventh => key.chord_on(try key.degree_of(root), notes: 4)
    :same => Chord { root, quality: target.chord.quality }
    :quality(quality) => Chord { root, quality }
  }

  Harmony { chord, key }
}

fn borrowed_key(borrowing: Borrowing, target: Harmony, home: Scale) -> Scale? {
  key = match borrowing {
    :same => target.key
    :home => home
    :parallel(mode) => Scale { tonic: target.key.tonic, mode }
    :of_target => Scale { tonic: target.chord.root, mode: try mode_of(target.chord.quality) }
    :on_target(mode) => Scale { tonic: target.chord.root, mode }
  }

  // Keys are compared with `==`, which would tell G flat major from F sharp major.
  if key.tonic == home.tonic and key.mode == home.mode { home } else { key }
}

// Only a chord with a third and a perfect fifth can be heard as a tonic.
fn mode_of(quality: Intervals) -> Intervals? {
  if not quality.has(perfect_fifth) { return none }
  if quality.has(major_third) { return modes.major }
  if quality.has(minor_third) { modes.minor } else { none }
}

// The degree that steps are counted from. Parallel keys match degree for degree, so that the A
// minor of C major becomes the A flat major of C minor. Other keys have to match by pitch.
fn degree_in(key: Scale, target: Harmony) -> Degree? {
  is_parallel =
    key.tonic == target.key.tonic and key.mode.semitones().size == target.key.mode.semitones().size

  if is_parallel and target.key.degree_of(target.chord.root) is some(degree) { return degree }
  key.degree_of(target.chord.root)
}
