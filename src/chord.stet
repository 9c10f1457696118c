// Chords, and the symbols that a lead sheet uses for them.

import ../qualities
import ./pitch {
  Intervals, PitchClass, Spelling, is_same_note, pitch_class, pitch_name, read_pitch, transpose,
}

pub data Chord { root: PitchClass, quality: Intervals }

pub data UnknownChord { symbol: Text }

pub UnknownChord is Shown {
  fn text(self) -> Text { "\"{@symbol}\" isn't a known chord symbol" }
}

const suffixes: List<(Text, Intervals)> = [
  ("", qualities.major),
  ("m", qualities.minor),
  ("dim", qualities.diminished),
  ("aug", qualities.augmented),
  ("sus2", qualities.suspended2),
  ("sus4", qualities.suspended4),
  ("6", qualities.major6),
  ("m6", qualities.minor6),
  ("7", qualities.dominant7),
  ("7sus4", qualities.suspended7),
  ("maj7", qualities.major7),
  ("m7", qualities.minor7),
  ("mmaj7", qualities.minor_major7),
  ("m7b5", qualities.half_diminished7),
  ("dim7", qualities.diminished7),
  ("9", qualities.dominant9),
  ("maj9", qualities.major9),
  ("m9", qualities.minor9),
]

// Reads a symbol such as "C", "F#m7" or "Bbmaj7".
pub fn Chord.parse(symbol: Str) -> Chord fails UnknownChord {
  (root, suffix) = read_pitch(symbol) else fail UnknownChord { symbol }
  known = suffixes.first_where(entry => entry.0 == suffix) else fail UnknownChord { symbol }
  Chord { root, quality: known.1 }
}

// The pitch is one of the chord's notes, in some octave.
pub spec fn Chord.includes(self, pitch: Int) -> Bool { @quality.includes(pitch - @root) }

// Says whether the chord has this pitch, in any octave.
pub fn Chord.has(self, pitch: Int) -> Bool {
  claim result == @includes(pitch)

  @quality.has(pitch_class(pitch) - @root)
}

// Says whether this chord brings nothing new after the other, as G doesn't after G7.
internal fn Chord.repeats(self, previous: Chord) -> Bool {
  @root == previous.root and @quality.semitones().all(distance => previous.quality.has(distance))
}

internal fn Chord.is_dominant(self) -> Bool {
  @quality == qualities.dominant7 or @quality == qualities.dominant9
}

pub fn Chord.pitches(self) -> Set<PitchClass> {
  claim every pitch: PitchClass { result.has(pitch) == @includes(pitch) }

  distances = @quality.semitones()
  notes = distances.map(distance => transpose(@root, distance))
  prove every note in notes { @includes(note) }
  prove every pitch: PitchClass {
    if @includes(pitch) { notes.has(pitch) }
  } by {
    prove distances.has((pitch - @root).floor_mod(12))
  }

  Set.of(notes)
}

// Returns MIDI note numbers in close position, from the first root at or above `lowest`.
pub fn Chord.voicing(self, lowest: u8) -> List<Int> {
  claim result.size > 0 and is_same_note(result[0], @root) and lowest <= result[0] < lowest + 12

  // It rises through all of the chord's notes, and no others, within an octave.
  claim every at in 1..result.size { result[at - 1] < result[at] }
  claim every pitch in result { @includes(pitch) and pitch < result[0] + 12 }
  claim every pitch in result[0]..result[0] + 12 {
    if @includes(pitch) { result.has(pitch) }
  }

  bass = Int(lowest) + pitch_class(@root - lowest)
  @quality.semitones().map(distance => bass + distance)
}

// A quality that has no suffix is written as its semitones, as in "C(0-1-2)". Spaces would make
// it look like several beats of a chart.
pub fn Chord.symbol(self, spelling: Spelling = :flats) -> Text {
  root = pitch_name(@root, spelling)
  if suffixes.first_where(entry => entry.1 == @quality) is some(known) { return root + known.0 }
  "{root}({@quality.semitones().map(distance => "{distance}").join("-")})"
}

pub Chord is Shown {
  fn text(self) -> Text { @symbol() }
}
