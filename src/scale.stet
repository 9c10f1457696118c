// Scales, and the chords that are built on their notes. A key is a scale too.

import ../modes
import ./chord { Chord }
import ./pitch { Intervals, PitchClass, Spelling, pitch_class, pitch_name, read_pitch, transpose }
import ./spelling { root_spelling, tonic_spelling, with_tonic_name }

pub data Scale {
  tonic: PitchClass,
  mode: Intervals,
  // How the tonic is written, if that isn't the usual way for this mode.
  spelling: Spelling? = none,
}

// A note's place in a scale as musicians count it, so the tonic is 1.
pub type Degree = Int where 1 <= it <= 12

pub data UnknownScale { name: Text }

pub UnknownScale is Shown {
  fn text(self) -> Text { "\"{@name}\" isn't a known scale" }
}

const mode_names: List<(Text, Intervals)> = [
  ("major", modes.major),
  ("minor", modes.minor),
  ("harmonic minor", modes.harmonic_minor),
  ("melodic minor", modes.melodic_minor),
  ("dorian", modes.dorian),
  ("phrygian", modes.phrygian),
  ("lydian", modes.lydian),
  ("mixolydian", modes.mixolydian),
  ("locrian", modes.locrian),
]

// Reads a name such as "C major" or "F# harmonic minor".
pub fn Scale.parse(name: Str) -> Scale fails UnknownScale {
  (tonic, rest) = read_pitch(name) else fail UnknownScale { name }
  known = mode_names.first_where(entry => entry.0 == rest.trim()) else fail UnknownScale { name }
  with_tonic_name(Scale { tonic, mode: known.1 }, name.trim_suffix(rest))
}

// Returns none if the pitch isn't in the scale.
pub fn Scale.degree_of(self, pitch: PitchClass) -> Degree? {
  Degree(1 + try @mode.semitones().find(pitch_class(pitch - @tonic)))
}

// Returns the note that is this many steps above a degree, or below it if `steps` is negative.
pub fn Scale.note(self, degree: Degree, steps: Int = 0) -> PitchClass {
  distances = @mode.semitones()
  place = degree - 1 + steps.floor_mod(distances.size)
  transpose(@tonic, distances[place % distances.size])
}

// Stacks every other note of the scale on a degree. Three make a triad, and four a seventh chord.
pub fn Scale.chord_on(self, degree: Degree, notes: u8 = 3) -> Chord {
  root = @note(degree)
  distances = List.filled_by(notes, level => @note(degree, 2 * level) - root)
  Chord { root, quality: Intervals.of(distances) }
}

// Returns the chord's symbol as it's written in this key: G#m in E major, but Abm in C minor.
pub fn Scale.symbol_of(self, chord: Chord) -> Text { chord.symbol(root_spelling(self, chord)) }

internal fn Scale.name(self, spelling: Spelling) -> Text {
  tonic = pitch_name(@tonic, spelling)
  known = mode_names.first_where(entry => entry.1 == @mode) else return "{tonic} {@mode}"
  "{tonic} {known.0}"
}

pub Scale is Shown {
  fn text(self) -> Text { @name(tonic_spelling(self)) }
}
