// Makes every choice between a sharp and a flat, such as whether a chord is F#7 or Gb7. Only text
// depends on that, so it's kept apart from a Harmony, which the search compares.
//
// This file goes from the top down: a node of the tree, then a chord in a scale, then the scale's
// tonic, and then the line of fifths that they all count along.

import ./chord { Chord }
import ./part { Borrowing, Harmony }
import ./pitch {
  Intervals, PitchClass, Spelling, major_second, major_third, minor_second, perfect_fifth,
  perfect_fourth, pitch_class, pitch_name, tritone,
}
import ./scale { Scale }
import ./tree { Node, Role }

// How a chord's root is written, and how the tonic of its key is. `expand` always chooses both. The
// defaults are for a node that's built by hand, which is then written like a bare chord, in flats.
pub data Notation { root: Spelling = :flats, tonic: Spelling = :flats }

internal fn Notation.of_anchor(anchor: Harmony) -> Notation {
  Notation { root: root_spelling(anchor.key, anchor.chord), tonic: tonic_spelling(anchor.key) }
}

// Spells a chord that a rule's part made from the source, and the key that the part borrowed.
internal fn Notation.of_part(
  chord: Chord,
  key: Borrowing,
  role: Role,
  source: Node,
  home: Scale,
) -> Notation {
  root = match role {
    :continues => return source.notation
    :prepares => preparation_spelling(chord, source, home)
    :replaces => root_spelling(home, chord)
  }

  tonic = match key {
    :home => tonic_spelling(home)
    :same | :parallel(_) => source.notation.tonic
    :of_target | :on_target(_) => source.notation.root
  }

  Notation { root, tonic }
}

// From outside the scale, the target's five and its two follow its letter, as in F#7 B7 and
// Abm7 Db7. The scale spells any other preparation.
fn preparation_spelling(chord: Chord, target: Node, home: Scale) -> Spelling {
  if home.mode.has(chord.root - home.tonic) { return root_spelling(home, chord) }

  target_root = target.harmony.chord.root
  fifths_up = match pitch_class(chord.root - target_root) {
    pitch.perfect_fifth => 1
    pitch.major_second => 2
    else => return root_spelling(home, chord)
  }

  // An E# or a B# comes out as F or C, as it would from the scale.
  spelling_at(place_of(target_root, target.notation.root) + fifths_up)
}

// Spells a chord's root by the scale alone, whatever the chord's neighbors are.
internal fn root_spelling(scale: Scale, chord: Chord) -> Spelling {
  // In C major, major chords are written from Gb to B and minor chords from Eb to G#, so it has Gb7
  // but F#m7. Each sharp in the key's signature moves both ranges up a place.
  sharps = signature(scale)
  for_major = spelling_at(place_from(g_flat + sharps, chord.root))
  for_minor = spelling_at(place_from(e_flat + sharps, chord.root))

  // Most roots leave no choice, and building a triad for each of them would slow the search.
  if for_major == for_minor { return for_major }

  // The scale's own triad chooses for a note of the scale, so A dorian has F#7 as it has F#dim.
  chooser = if scale.degree_of(chord.root) is some(degree) { scale.chord_on(degree) } else { chord }
  if chooser.quality.has(major_third) { for_major } else { for_minor }
}

// A note of a scale has one name, whichever chord it's the root of.
claim every scale: Scale, chord: Chord, quality: Intervals {
  if scale.mode.includes(chord.root - scale.tonic) {
    root_spelling(scale, chord) == root_spelling(scale, Chord { ..chord, quality })
  }
}

// Counts the sharps of the major or minor key on this tonic. Flats are negative.
fn signature(scale: Scale) -> Int {
  // C major and A minor have none.
  tonic_place(scale) - if scale.mode.has(major_third) { c_natural } else { a_natural }
}

internal fn tonic_spelling(scale: Scale) -> Spelling { spelling_at(tonic_place(scale)) }

// Returns the scale that keeps the name that its tonic was given, where `usual` has no `spelling`.
internal fn with_tonic_name(usual: Scale, name: Str) -> Scale {
  if name == pitch_name(usual.tonic, tonic_spelling(usual)) { return usual }

  // No spelling writes a name such as Cb, which leaves that scale its usual one.
  Scale { ..usual, spelling: Spelling.all.first_where(way => pitch_name(usual.tonic, way) == name) }
}

// Major keys are usually written from Db to F#, and minor keys from Eb to G#. A mode with more
// flats than those starts on a sharper tonic, so that it needs no more than six. With more sharps,
// it starts on a flatter one.
fn tonic_place(scale: Scale) -> Place {
  if scale.spelling is some(spelling) { return place_of(scale.tonic, spelling) }

  var flattest = if scale.mode.has(major_third) { d_flat } else { e_flat }
  if has_instead(scale.mode, minor_second, of: major_second) { flattest += 1 }
  if has_instead(scale.mode, tritone, of: perfect_fifth) { flattest += 1 }
  if has_instead(scale.mode, tritone, of: perfect_fourth) { flattest -= 1 }
  place_from(flattest, scale.tonic)
}

fn has_instead(mode: Intervals, semitones: Int, of: Int) -> Bool {
  mode.has(semitones) and not mode.has(of)
}

// A name's place on the line of fifths, where each name is a fifth above the one before it. Any
// twelve places in a row have one name for each pitch.
//
//   Gb  Db  Ab  Eb  Bb   F   C   G   D   A   E   B  F#  C#  G#  D#  A#
//   -6  -5  -4  -3  -2  -1   0   1   2   3   4   5   6   7   8   9  10
type Place = Int

const g_flat: Place = -6
const d_flat: Place = -5
const e_flat: Place = -3
const f_natural: Place = -1
const c_natural: Place = 0
const a_natural: Place = 3

// Returns the pitch's place among the twelve from `flattest` up.
fn place_from(flattest: Place, pitch: PitchClass) -> Place {
  // Seven fifths make a semitone, as from C to C#.
  flattest + pitch_class(7 * pitch - flattest)
}

// Returns the place of the name that the pitch has in this spelling.
fn place_of(pitch: PitchClass, spelling: Spelling) -> Place {
  place_from(if spelling == :sharps { f_natural } else { g_flat }, pitch)
}

// The names from F to B are the same in either spelling.
fn spelling_at(place: Place) -> Spelling {
  if place > c_natural { :sharps } else { :flats }
}
