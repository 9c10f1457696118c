// The usual modes. Make any other with `Intervals.of`.

pub module

import ./src/pitch

pub type Intervals = pitch.Intervals

pub const major: Intervals = Intervals.of([0, 2, 4, 5, 7, 9, 11])
pub const minor: Intervals = Intervals.of([0, 2, 3, 5, 7, 8, 10])
pub const harmonic_minor: Intervals = Intervals.of([0, 2, 3, 5, 7, 8, 11])
pub const melodic_minor: Intervals = Intervals.of([0, 2, 3, 5, 7, 9, 11])
pub const dorian: Intervals = Intervals.of([0, 2, 3, 5, 7, 9, 10])
pub const phrygian: Intervals = Intervals.of([0, 1, 3, 5, 7, 8, 10])
pub const lydian: Intervals = Intervals.of([0, 2, 4, 6, 7, 9, 11])
pub const mixolydian: Intervals = Intervals.of([0, 2, 4, 5, 7, 9, 10])
pub const locrian: Intervals = Intervals.of([0, 1, 3, 5, 6, 8, 10])
