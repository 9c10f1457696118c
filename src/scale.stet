// Scales, and the chords that are built on their notes. A key is a scale too.

import ../modes
import ./chord { Chord }
import ./pitch {
  Intervals, PitchClass, Spelling, fifths_above_c, fifths_of, pitch_class, pitch_name, read_pitch,
  spelling_at, transpose,
}

pub data Scale {
  tonic: PitchClass,
  mode: Intervals,
  // How the tonic is written, if that isn't the usual way for this mode.
  spelling: Spelling? = none,
}

// A note's place in a scale as musicians count it, so the tonic is 1.
pub type Degree = Int where 1 <= it <= 12

pub data UnknownScale { name: Text }

pub UnknownScale is Shown {
  fn text(self) -> Text { "\"{@name}\" isn't a known scale" }
}

const mode_names: List<(Text, Intervals)> = [
  ("major", modes.major),
  ("minor", modes.minor),
  ("harmonic minor", modes.harmonic_minor),
  ("melodic minor", modes.melodic_minor),
  ("dorian", modes.dorian),
  ("phrygian", modes.phrygian),
  ("lydian", modes.lydian),
  ("mixolydian", modes.mixolydian),
  ("locrian", modes.locrian),
]

// Reads a name such as "C major" or "F# harmonic minor".
pub fn Scale.parse(name: Str) -> Scale fails UnknownScale {
  (tonic, rest) = read_pitch(name) else fail UnknownScale { name }
  known = mode_names.first_where(entry => entry.0 == rest.trim()) else fail UnknownScale { name }
  usual = Scale { tonic, mode: known.1 }
  written = name.trim_suffix(rest)
  if written == pitch_name(tonic, usual.tonic_spelling()) { return usual }

  // No spelling writes a name such as Cb, which leaves that scale its usual one.
  Scale { ..usual, spelling: Spelling.all.first_where(way => pitch_name(tonic, way) == written) }
}

// Returns none if the pitch isn't in the scale.
pub fn Scale.degree_of(self, pitch: PitchClass) -> Degree? {
  Degree(1 + try @mode.semitones().find(pitch_class(pitch - @tonic)))
}

// Returns the note that is this many steps above a degree, or below it if `steps` is negative.
pub fn Scale.note(self, degree: Degree, steps: Int = 0) -> PitchClass {
  distances = @mode.semitones()
  place = degree - 1 + steps.floor_mod(distances.size)
  transpose(@tonic, distances[place % distances.size])
}

// Stacks every other note of the scale on a degree. Three make a triad, and four a seventh chord.
pub fn Scale.chord_on(self, degree: Degree, notes: u8 = 3) -> Chord {
  root = @note(degree)
  distances = List.filled_by(notes, level => @note(degree, 2 * level) - root)
  Chord { root, quality: Intervals.of(distances) }
}

// Returns the chord's symbol as it's written in this key: G#m in E major, but Abm in C minor.
pub fn Scale.symbol_of(self, chord: Chord) -> Text { chord.symbol(@spelling_of(chord)) }

internal fn Scale.spelling_of(self, chord: Chord) -> Spelling {
  // Of the twelve roots nearest to the key, major chords take flatter ones than minor chords do. So
  // C major has Gb7, but F#m7.
  signature = @signature()
  for_major = spelling_at(fifths_above_c(chord.root, signature - 6))
  for_minor = spelling_at(fifths_above_c(chord.root, signature - 3))

  // Most roots leave no choice, and building a triad for each of them would slow the search.
  if for_major == for_minor { return for_major }

  // The scale's own triad chooses for a note of the scale, so A dorian has F#7 as it has F#dim.
  chooser = if @degree_of(chord.root) is some(degree) { @chord_on(degree) } else { chord }
  if chooser.quality.has(4) { for_major } else { for_minor }
}

// A note of a scale has one name, whichever chord it's the root of.
claim every scale: Scale, chord: Chord, quality: Intervals {
  if scale.mode.includes(chord.root - scale.tonic) {
    scale.spelling_of(chord) == scale.spelling_of(Chord { ..chord, quality })
  }
}

// Counts the sharps of the major or minor key on this tonic. Flats are negative.
fn Scale.signature(self) -> Int {
  @tonic_fifths() - if @mode.has(4) { 0 } else { 3 }
}

// Major keys are usually written from D flat to F sharp, and minor keys from E flat to G sharp. A
// mode with more flats than those starts on a sharper tonic, so that it needs no more than six.
// With more sharps, it starts on a flatter one.
fn Scale.tonic_fifths(self) -> Int {
  if @spelling is some(spelling) { return fifths_of(@tonic, spelling) }

  var lowest = if @mode.has(4) { -5 } else { -3 }
  if @has_instead(1, of: 2) { lowest += 1 }
  if @has_instead(6, of: 7) { lowest += 1 }
  if @has_instead(6, of: 5) { lowest -= 1 }
  fifths_above_c(@tonic, lowest)
}

fn Scale.has_instead(self, semitones: Int, of: Int) -> Bool {
  @mode.has(semitones) and not @mode.has(of)
}

internal fn Scale.tonic_spelling(self) -> Spelling { spelling_at(@tonic_fifths()) }

internal fn Scale.name(self, spelling: Spelling) -> Text {
  tonic = pitch_name(@tonic, spelling)
  known = mode_names.first_where(entry => entry.1 == @mode) else return "{tonic} {@mode}"
  "{tonic} {known.0}"
}

pub Scale is Shown {
  fn text(self) -> Text { @name(@tonic_spelling()) }
}
