// Chooses between sharps and flats for each chord and key of a progression. Only text depends on
// that, so it's kept apart from a Harmony, which the search compares.

import ./chord { Chord }
import ./part { Borrowing, Harmony }
import ./pitch { Spelling, fifths_of, pitch_class, spelling_at }
import ./scale { Scale }

// How a chord's root is written, and how the tonic of its key is.
pub data Notation { root: Spelling = :flats, tonic: Spelling = :flats }

internal fn Notation.of_anchor(anchor: Harmony) -> Notation {
  Notation { root: anchor.key.spelling_of(anchor.chord), tonic: anchor.key.tonic_spelling() }
}

// Spells a chord that prepares the target, which has this notation. From outside the scale, the
// target's five and its two follow its letter, as in F#7 B7 and Abm7 Db7.
internal fn Notation.spell_preparation(self, chord: Chord, target: Chord, home: Scale) -> Spelling {
  if home.mode.has(chord.root - home.tonic) { return home.spelling_of(chord) }

  // An E# or a B# comes out as F or C, as it would from the scale.
  match pitch_class(chord.root - target.root) {
    7 => spelling_at(fifths_of(target.root, @root) + 1)
    2 => spelling_at(fifths_of(target.root, @root) + 2)
    else => home.spelling_of(chord)
  }
}

// Spells the tonic of a key that's borrowed for a target with this notation.
internal fn Notation.spell_key(self, borrowing: Borrowing, home: Scale) -> Spelling {
  match borrowing {
    :home => home.tonic_spelling()
    :same | :parallel(_) => @tonic
    :of_target | :on_target(_) => @root
  }
}
