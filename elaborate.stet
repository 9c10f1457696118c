// Expands a short harmonic outline into a chord progression, and explains why each chord is there.

pub module

import ./src/chord
import ./src/pitch

pub type PitchClass = pitch.PitchClass
pub type Intervals = pitch.Intervals
pub type Spelling = pitch.Spelling
pub type Chord = chord.Chord
pub type UnknownChord = chord.UnknownChord
