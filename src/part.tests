import ../qualities

// The outline is in C major.
fn built(recipe: Part, symbol: Str, key: Str = "C major") -> Text {
  target = Harmony { chord: Chord.parse(symbol), key: Scale.parse(key) }
  harmony = recipe.build(target, Scale.parse("C major")) else return "nothing"
  "{harmony.chord} in {harmony.key}"
}

expect built(Part {}, "Db9") == "Db9 in C major"

test "steps follow the key" {
  fifth = Part { root: :steps(4), tones: :triad }
  expect built(fifth, "C") == "G in C major"
  expect built(fifth, "Bdim") == "F in C major"
  expect built(fifth, "Db") == "nothing"
  expect built(Part { root: :steps(-2), tones: :seventh }, "C") == "Am7 in C major"
}

test "semitones ignore the key" {
  expect built(Part { root: :semitones(6) }, "G7") == "Db7 in C major"
  expect built(Part { root: :semitones(6), tones: :triad }, "G7") == "nothing"
  expect built(Part { root: :semitones(6), tones: :seventh }, "G7") == "nothing"
  expect built(Part { root: :semitones(-1), tones: :quality(qualities.diminished7) }, "Dm")
    == "Dbdim7 in C major"
}

test "a parallel key keeps the degree" {
  from_minor = Part { root: :steps(0), tones: :triad, key: :parallel(modes.minor) }
  expect built(from_minor, "F") == "Fm in C minor"
  expect built(from_minor, "Am") == "Ab in C minor"
  expect built(from_minor, "Bb7") == "Bb in C minor"
  expect built(from_minor, "Dm", "F major") == "Db in F minor"
}

test "a parallel key of another size keeps the pitch" {
  pentatonic = Part { root: :steps(0), key: :parallel(Intervals.of([0, 2, 4, 7, 9])) }
  expect built(pentatonic, "G") == "G in C (0 2 4 7 9)"
  expect built(pentatonic, "F") == "nothing"
}

test "a target can lend its own key" {
  second = Part { root: :steps(1), tones: :seventh, key: :of_target }
  expect built(second, "F") == "Gm7 in F major"
  expect built(second, "Am7") == "Bm7b5 in A minor"
  expect built(second, each("Bdim", "Caug", "Gsus4")) == "nothing"
  expect built(Part { ..second, key: :on_target(modes.phrygian) }, "Am") == "Bbmaj7 in A phrygian"
}

// With both thirds, the minor one is heard as a sharp ninth.
expect mode_of(Intervals.of([0, 4, 7, 10, 15])) == modes.major

test "a borrowed key lasts until a part goes home" {
  fourth = Part { root: :steps(3), tones: :triad }
  expect built(fourth, "F", "F major") == "Bb in F major"
  expect built(Part { ..fourth, key: :home }, "F", "F major") == "Bdim in C major"
}

// Goes up or down a semitone at a time, until it has passed this many of the key's notes.
fn walk(key: Scale, from: Int, steps: Int) -> Int {
  var pitch = from
  for _ in 0..steps.abs() {
    pitch += steps.sign()
    while not key.mode.has(pitch - key.tonic) { pitch += steps.sign() }
  }

  pitch.floor_mod(12)
}

test "in any scale, a part counts steps along its notes, and stacks every other one" (
  key: Scale,
  steps: i8,
) {
  (tones, notes) = each((Tones.triad, 3), (Tones.seventh, 4))
  target = Harmony { chord: Chord { root: each(0..12), quality: qualities.major }, key }
  made = Part { root: :steps(steps), tones }.build(target, Scale.parse("C major"))
  expect (made is not none) == key.mode.has(target.chord.root - key.tonic)

  harmony = made else return
  root = walk(key, target.chord.root, steps)
  expect harmony.key == key and harmony.chord.root == root
  expect harmony.chord.pitches().keys().sorted()
    == Set.of(List.filled_by(notes, level => PitchClass(walk(key, root, 2 * level))))
      .keys()
      .sorted()
}
