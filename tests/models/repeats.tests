// A slow model of when a rule adds a repeat.

import elaborate { Chord }
import ./stage { Stage }

pub fn adds_repeat(stage: Stage, at: Size, replacements: [Chord]) -> Bool {
  // A loop is written out from this chord, all the way round to where it comes again.
  if stage.is_loop {
    others =
      (stage.playing[at + 1..] + stage.playing[..at]).map(id => stage.nodes[id].harmony.chord)
    host = stage.node_at(at).harmony.chord
    return count_repeats(replacements + others + [replacements[0]])
      > count_repeats([host] + others + [host])
  }

  // Chords that are further away have the same neighbors before and after.
  first = max(at - 2, 0)
  near =
    stage.playing[first..min(at + 3, stage.playing.size)].map(id => stage.nodes[id].harmony.chord)
  count_repeats(near[..at - first] + replacements + near[at - first + 1..]) > count_repeats(near)
}

fn count_repeats(chords: [Chord]) -> Int {
  var repeats = 0
  for at in 1..chords.size {
    (previous, chord) = (chords[at - 1], chords[at])
    if chord.root == previous.root and previous.pitches().has_all(chord.pitches()) { repeats += 1 }
  }

  repeats
}
