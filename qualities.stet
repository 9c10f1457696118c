// The usual chord qualities. Make any other with `Intervals.of`.

pub module

import ./src/pitch

pub type Intervals = pitch.Intervals

pub const major: Intervals = Intervals.of([0, 4, 7])
pub const minor: Intervals = Intervals.of([0, 3, 7])
pub const diminished: Intervals = Intervals.of([0, 3, 6])
pub const augmented: Intervals = Intervals.of([0, 4, 8])
pub const suspended2: Intervals = Intervals.of([0, 2, 7])
pub const suspended4: Intervals = Intervals.of([0, 5, 7])
pub const major6: Intervals = Intervals.of([0, 4, 7, 9])
pub const minor6: Intervals = Intervals.of([0, 3, 7, 9])
pub const dominant7: Intervals = Intervals.of([0, 4, 7, 10])
pub const suspended7: Intervals = Intervals.of([0, 5, 7, 10])
pub const major7: Intervals = Intervals.of([0, 4, 7, 11])
pub const minor7: Intervals = Intervals.of([0, 3, 7, 10])
pub const minor_major7: Intervals = Intervals.of([0, 3, 7, 11])
pub const half_diminished7: Intervals = Intervals.of([0, 3, 6, 10])
pub const diminished7: Intervals = Intervals.of([0, 3, 6, 9])
pub const dominant9: Intervals = Intervals.of([0, 4, 7, 10, 14])
pub const major9: Intervals = Intervals.of([0, 4, 7, 11, 14])
pub const minor9: Intervals = Intervals.of([0, 3, 7, 10, 14])
