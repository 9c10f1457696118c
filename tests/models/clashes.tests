// A slow model of which chords clash with the melody.

import elaborate { Chord, Clash, Note, Span }
import ./run { Run }

pub fn clashes(run: Run, chord: Chord, span: Span) -> Bool {
  run.outline.melody.notes.any(note => {
    sounds_during(run, note, span)
      and is_accented(run, note)
      and run.outline.melody.clashes.any(row => forbids(row, chord, note.pitch))
  })
}

fn sounds_during(run: Run, note: Note, span: Span) -> Bool {
  if not run.outline.is_loop {
    return min(span.end, note.start + note.length) > max(span.start, note.start)
  }

  // Going round the loop, either the note starts during the span, or it lasts until the span
  // starts.
  note.start < run.length()
    and (span.has(note.start) or (span.start - note.start).floor_mod(run.length()) < note.length)
}

fn is_accented(run: Run, note: Note) -> Bool {
  if note.is_accented { return true }
  run.pulse is some(pulse)
    and run.outline.meter?.accents_melody == true
    and pulse.strength(note.start) >= 2
}

fn forbids(row: Clash, chord: Chord, pitch: Int) -> Bool {
  tones = chord.quality.semitones().map(distance => chord.root + distance)
  match row {
    :above_any_tone(distance) => tones.any(tone => is_above(pitch, tone, distance))
    :above_root(quality, distance) =>
      chord.quality == quality and is_above(pitch, chord.root, distance)
    :outside_chord => not tones.any(tone => is_above(pitch, tone, 0))
  }
}

pub fn is_above(pitch: i128, tone: i128, distance: i128) -> Bool {
  (pitch - tone - distance) % 12 == 0
}
