import ../qualities

fn chords_of(name: Str, notes: u8) -> Text {
  scale = Scale.parse(name)
  chords = List.filled_by(7, place => scale.chord_on(Degree(place + 1), notes))
  chords.map(chord => scale.symbol_of(chord)).join(" ")
}

expect chords_of("C major", 3) == "C Dm Em F G Am Bdim"
expect chords_of("E major", 4) == "Emaj7 F#m7 G#m7 Amaj7 B7 C#m7 D#m7b5"
expect chords_of("F minor", 3) == "Fm Gdim Ab Bbm Cm Db Eb"
expect chords_of("D harmonic minor", 3) == "Dm Edim Faug Gm A Bb C#dim"
expect chords_of("A melodic minor", 3) == "Am Bm Caug D E F#dim G#dim"

test "a chord from outside the key has its usual spelling" {
  (key, symbol) = each(
    ("C major", "Gb7"),
    ("C major", "F#m7b5"),
    ("C major", "C#dim7"),
    ("A minor", "Eb7"),
    ("C minor", "Abm"),
    ("D major", "F#7"),
  )

  expect Scale.parse(key).symbol_of(Chord.parse(symbol)) == symbol
}

fn roots_in(key: Str, quality: Intervals) -> Text {
  List.filled_by(12, root => Scale.parse(key).symbol_of(Chord { root, quality })).join(" ")
}

expect roots_in("C major", qualities.major) == "C Db D Eb E F Gb G Ab A Bb B"
expect roots_in("G major", qualities.major) == "C Db D Eb E F F# G Ab A Bb B"
expect roots_in("C major", qualities.minor) == "Cm C#m Dm Ebm Em Fm F#m Gm G#m Am Bbm Bm"

test "each key has its usual name" {
  (mode, tonics) = each(
    (modes.major, "C Db D Eb E F F# G Ab A Bb B"),
    (modes.minor, "C C# D Eb E F F# G G# A Bb B"),
  )

  for tonic, name in tonics.words().list() {
    expect "{Scale { tonic, mode }}".starts_with("{name} ")
  }
}

test "each church mode is the white keys from its own tonic" {
  name = each("D dorian", "E phrygian", "F lydian", "G mixolydian", "A minor", "B locrian")
  scale = Scale.parse(name)
  expect "{scale}" == name
  for pitch in 0..12 {
    expect (scale.degree_of(pitch) is none) == [1, 3, 6, 8, 10].has(pitch)
  }
}

test "steps go round a scale of any size, in both directions" {
  pentatonic = Scale { tonic: 0, mode: Intervals.of([0, 2, 4, 7, 9]) }
  expect "{pentatonic}" == "C (0 2 4 7 9)"
  expect pentatonic.degree_of(7) == 4
  expect pentatonic.note(5, 2) == 2
  expect pentatonic.note(1, -1) == 9
  expect pentatonic.note(2, Int.max_value()) == 7
}

expect Scale.parse("F# major") == Scale { tonic: 6, mode: modes.major }
expect Scale.parse("C") fails UnknownScale { .. }
expect Scale.parse("major") fails UnknownScale { .. }

test "the refusal of a scale quotes its name" {
  answer = "{Scale.parse("C blues")}" catch e { "{e}" }
  expect answer == `"C blues" isn't a known scale`
}

// These have four or five sharps or flats, and none of them needs a Cb or an E#.
expect chords_of("D# phrygian", 3) == "D#m E F# G#m A#dim B C#m"
expect chords_of("D# locrian", 3) == "D#dim E F#m G#m A B C#m"
expect chords_of("A# locrian", 3) == "A#dim B C#m D#m E F# G#m"
expect chords_of("Gb lydian", 3) == "Gb Ab Bbm Cdim Db Ebm Fm"

test "a scale is written with one root on each letter, unless that takes a name like Cb or E#" {
  mode = mode_names[each(0..mode_names.size)].1
  scale = Scale { tonic: each(0..12), mode }
  roots = List.filled_by(7, place => scale.note(Degree(place + 1)))
  letters = "ABCDEFG".repeat(2)
  can_be_spelled = List.filled_by(7, first => letters[first..first + 7]).any(run => {
    roots.all(root => {
      letter = run[(scale.degree_of(root) else panic("it's in the scale")) - 1]
      Spelling.all.any(spelling => pitch_name(root, spelling)[0] == letter)
    })
  })

  notes: u8 = each(3, 4)
  symbols = List.filled_by(7, place => scale.symbol_of(scale.chord_on(Degree(place + 1), notes)))
  expect symbols[0].starts_with("{scale}".cut(' ').0)
  if can_be_spelled { expect Set.of(symbols.map(symbol => symbol[0])).size == 7 }
}

fn root_name(scale: Scale, chord: Chord) -> Text {
  scale.symbol_of(chord).trim_suffix(Chord { ..chord, root: 0 }.symbol()[1..])
}

const never_written: List<Text> = ["Cb", "Fb", "E#", "B#"]

test "any scale keeps its name, and its roots take the letters that follow its tonic's" {
  (first, accidental) = (each(0..7), each("", "#", "b"))
  letters = "ABCDEFG".repeat(2)[first..first + 7]
  tonic = "{letters[..1]}{accidental}"
  (mode_name, mode) = mode_names[each(0..mode_names.size)]
  scale = Scale.parse("{tonic} {mode_name}")
  if never_written.has(tonic) {
    expect scale == Scale { tonic: Chord.parse(tonic).root, mode }
    return
  }

  expect "{scale}" == "{tonic} {mode_name}"
  notes: u8 = each(3, 4)
  for place in 0..7 {
    chord = scale.chord_on(Degree(place + 1), notes)
    root = root_name(scale, chord)
    expect Chord.parse(root).root == chord.root and not never_written.has(root)

    names = ["", "#", "b"].map(sign => "{letters[place..place + 1]}{sign}")
    if names.first_where(name => Chord.parse(name).root == chord.root) is some(name) {
      expect root == name or never_written.has(name)
    }
  }
}

test "in every scale, a chord on one of its notes has the name of the scale's triad there" {
  members = each(0..2048)
  distances = List.filled_by(11, bit => bit + 1).filter(above => (members >> (above - 1)) % 2 == 1)
  for tonic in 0..12 {
    scale = Scale { tonic, mode: Intervals.of(distances) }
    for degree in 1..=distances.size + 1 {
      triad = scale.chord_on(Degree(degree))
      for quality in [qualities.major, qualities.minor] {
        expect root_name(scale, Chord { ..triad, quality }) == root_name(scale, triad)
      }
    }
  }
}

test "a scale of any size has its usual names for the roots of its triads" {
  (tonic, mode, names) = each(
    (0, Intervals.of([0, 6]), "C Gb"),
    (9, Intervals.of([0, 2, 4, 7, 9]), "A B C# E F#"),
    (9, Intervals.of([0, 3, 5, 6, 7, 10]), "A C D Eb E G"),
    (0, Intervals.of([0, 2, 4, 6, 8, 10]), "C D E Gb Ab Bb"),
    (9, Intervals.of([0, 1, 3, 4, 6, 7, 9, 10]), "A A# C C# D# E F# G"),
    (0, Intervals.of(List.filled_by(12, above => above)), "C Db D Eb E F Gb G Ab A Bb B"),
  )

  scale = Scale { tonic, mode }
  triads = List.filled_by(mode.semitones().size, place => scale.chord_on(Degree(place + 1)))
  expect triads.map(triad => root_name(scale, triad)).join(" ") == names
}
