// Accompanies the start of "Twinkle, Twinkle, Little Star" in three styles. A tick is a beat of
// 4/4. Give a number as the argument for other accompaniments.

import elaborate {
  Anchor, Chord, Melody, Meter, Note, Options, Outline, Progression, Scale, Section,
}
import elaborate/presets

fn twinkle() -> Outline {
  // Each pitch is sung twice, and the meter accents the first time.
  var notes = List<Note>()
  for index, pitch in [60, 67, 69, 67, 65, 64, 62, 60] {
    for start in [2 * index, 2 * index + 1] {
      notes.push(Note { pitch, start, length: 1, is_accented: false })
    }
  }

  Outline {
    scale: Scale.parse("C major"),
    anchors: [
      Anchor { chord: Chord.parse("C"), length: 8 },
      Anchor { chord: Chord.parse("F"), length: 4 },
      // The last chord needn't arrive until the last note does, but then it stays to the end.
      Anchor { chord: Chord.parse("C"), length: 4, marks: [2, 3] },
    ],
    melody: Melody { notes, clashes: [:above_any_tone(1)] },
    meter: Meter { sections: [Section { beat: 1, groups: [2, 2] }], accents_melody: true },
  }
}

fn chart_of(progression: Progression) -> Text {
  progression.chart() else panic("the tune has a meter")
}

fn print_chords(progression: Progression) {
  for timed in progression.chords {
    position = progression.position(timed) else panic("the tune has a meter")
    start = "bar {position.bar}, beat {position.beat}"
    notes = "{timed.chord.voicing(48)}"
    Console.print("{start.pad_end(16)}{notes.pad_end(18)}{progression.explain(timed)}")
  }
}

fn read_seed() -> Int? {
  match Env.args() {
    [] => 1
    [number] => number.to_int()
    else => none
  }
}

fn main() -> u8 {
  seed = read_seed() else {
    Log.line("the only argument is a whole number, which is the seed")
    return 2
  }

  options = Options { busyness: 8, min_length: 1, seed }
  jazz = elaborate.expand(twinkle(), presets.jazz, options)
  Console.print("diatonic  {chart_of(elaborate.expand(twinkle(), presets.diatonic, options))}")
  Console.print("pop       {chart_of(elaborate.expand(twinkle(), presets.pop, options))}")
  Console.print("jazz      {chart_of(jazz)}")

  Console.print("\nThe jazz chords, with their MIDI notes and the rules behind them:")
  print_chords(jazz)
  Console.print("\nHow their time was divided:\n{jazz.tree_text()}")
  0
}
