// Expands a short harmonic outline into a chord progression, and explains why each chord is there.

pub module

import ./src/chord
import ./src/melody
import ./src/outline
import ./src/part
import ./src/pitch
import ./src/scale
import ./src/span
import ./src/timeline
import ./src/tree

pub type PitchClass = pitch.PitchClass
pub type Intervals = pitch.Intervals
pub type Spelling = pitch.Spelling
pub type Chord = chord.Chord
pub type UnknownChord = chord.UnknownChord
pub type Scale = scale.Scale
pub type Degree = scale.Degree
pub type UnknownScale = scale.UnknownScale

pub type Tick = span.Tick
pub type Length = span.Length
pub type Span = span.Span
pub type Note = melody.Note
pub type Clash = melody.Clash
pub type Melody = melody.Melody
pub type Anchor = outline.Anchor
pub type Outline = outline.Outline
pub type OutlineError = outline.OutlineError

pub type TimedChord = timeline.TimedChord

pub type Harmony = part.Harmony
pub type Part = part.Part
pub type Root = part.Root
pub type Tones = part.Tones
pub type Borrowing = part.Borrowing
pub type Share = part.Share

pub type Tree = tree.Tree
pub type Node = tree.Node
pub type NodeId = tree.NodeId
pub type Cause = tree.Cause
pub type Role = tree.Role
