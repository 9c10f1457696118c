// A slow model of where chords may start and end, and of the ticks that the anchors have marked.

import elaborate { Chord, Span }
import ./run { Run }

pub fn check_time(run: Run) {
  var now = 0
  for timed in run.result.chords {
    expect timed.span.start == now and timed.span.end - now >= run.options.min_length
    expect not breaks_meter(run, timed.span)
    now = timed.span.end
  }

  expect now == run.length()
}

pub fn breaks_meter(run: Run, span: Span) -> Bool {
  pulse = run.pulse else return false
  var start = 0
  for anchor in run.outline.anchors {
    if span.start == start { return false }
    start += anchor.length
  }

  pulse.holds_across_stronger(span)
}

// Returns each marked tick, with the chord that has to sound on it.
pub fn marked_ticks(run: Run) -> List<(Int, Chord)> {
  var marks = List<(Int, Chord)>(), start = 0
  for anchor in run.outline.anchors {
    for mark in anchor.marks { marks.push((start + mark, anchor.chord)) }
    start += anchor.length
  }

  marks
}

pub fn check_marks(run: Run) {
  for (tick, chord) in marked_ticks(run) {
    expect run.result.chords.filter(timed => timed.span.has(tick)).map(timed => timed.chord)
      == [chord]
  }
}
