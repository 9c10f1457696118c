// Pitches without their octaves, in twelve-tone equal temperament.

// 0 is C, 1 is C sharp or D flat, and 11 is B.
pub type PitchClass = Int where 0 <= it < 12

// Distances in semitones.
pub const minor_second = 1
pub const major_second = 2
pub const minor_third = 3
pub const major_third = 4
pub const perfect_fourth = 5
pub const tritone = 6
pub const perfect_fifth = 7

// The two pitches, or distances, are a whole number of octaves apart.
pub spec fn is_same_note(a: Int, b: Int) -> Bool { (a - b) % 12 == 0 }

// Drops the octave from a MIDI note number, or from a distance in semitones.
pub fn pitch_class(semitones: Int) -> PitchClass { semitones.floor_mod(12) }

pub fn transpose(pitch: PitchClass, semitones: Int) -> PitchClass {
  pitch_class(pitch + pitch_class(semitones))
}

// A set of distances above a root, within one octave. It's the shape of a chord or of a scale, and
// always has the root itself.
pub type Intervals { members: [Bool; 12] } where members[0]

pub Intervals is Equal

// The distance is one of these, in some octave.
pub spec fn Intervals.includes(self, distance: Int) -> Bool { @members[distance.floor_mod(12)] }

// Order, repeats and octaves don't matter, so a ninth may be written as 14 or as 2.
pub fn Intervals.of(semitones: [Int]) -> Intervals {
  claim every distance in 0..12 {
    result.includes(distance)
      == (distance == 0 or any given in semitones { is_same_note(given, distance) })
  }

  var members = [false; 12]
  for distance in semitones { members[pitch_class(distance)] = true }
  members[0] = true
  Intervals { members }
}

pub fn Intervals.has(self, semitones: Int) -> Bool { @members[pitch_class(semitones)] }

// Returns the distances in rising order, starting with 0.
pub fn Intervals.semitones(self) -> List<Int> {
  claim result.size > 0 and result[0] == 0
  claim every at in 1..result.size { result[at - 1] < result[at] }
  claim every distance in result { 0 <= distance < 12 }
  claim every distance in 0..12 { result.has(distance) == @includes(distance) }

  var found = List<Int>()
  for distance, is_member in @members {
    if is_member { found.push(distance) }
  }

  found
}

pub Intervals is Shown {
  fn text(self) -> Text { "({@semitones().map(distance => "{distance}").join(" ")})" }
}

// Which name a black key is given. spelling.stet makes that choice.
pub type Spelling = sharps | flats

const sharp_names: List<Text> = ["C", "C#", "D", "D#", "E", "F", "F#", "G", "G#", "A", "A#", "B"]
const flat_names: List<Text> = ["C", "Db", "D", "Eb", "E", "F", "Gb", "G", "Ab", "A", "Bb", "B"]

pub fn pitch_name(pitch: PitchClass, spelling: Spelling) -> Text {
  match spelling {
    :sharps => sharp_names[pitch]
    :flats => flat_names[pitch]
  }
}

// Reads a name such as "C", "F#" or "Bb" from the start of the text, and returns the rest with it.
pub fn read_pitch(text: Str) -> (PitchClass, Str)? {
  letter = text.first_bytes(1)
  natural = PitchClass(try sharp_names.find_where(name => name == letter))
  rest = text.trim_prefix(letter)
  if rest.strip_prefix("#") is some(after) { return (transpose(natural, 1), after) }
  if rest.strip_prefix("b") is some(after) { return (transpose(natural, -1), after) }
  (natural, rest)
}
