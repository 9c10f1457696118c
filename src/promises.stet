// Derives the promises that `expand` makes from what the timeline keeps true of each chord.

import ./outline { Outline }
import ./timeline { TimedChord, respects, tiles }

pub proof fn durations_add_up(chords: [TimedChord], end: Int) {
  require tiles(chords, 0, end)
  claim chords.sum(timed => timed.span.end - timed.span.start) == end

  if chords.last() is some(last) { durations_add_up(chords[..chords.size - 1], last.span.start) }
}

// The anchor at this index is the chord that sounds on each of its marked ticks.
pub spec fn sounds_on_marks(chords: [TimedChord], outline: Outline, index: Int) -> Bool {
  require 0 <= index < outline.anchors.size

  every mark in outline.anchors[index].marks {
    any timed in chords {
      timed.span.start <= outline.start_of(index) + mark < timed.span.end
        and timed.chord == outline.anchors[index].chord
    }
  }
}

pub proof fn anchor_sounds(chords: [TimedChord], outline: Outline, index: Int) {
  require 0 <= index < outline.anchors.size
  require every mark in outline.anchors[index].marks { mark < outline.anchors[index].length }
  require tiles(chords, 0, outline.length()), every timed in chords { respects(timed, outline) }
  claim sounds_on_marks(chords, outline, index)

  prove every mark in outline.anchors[index].marks {
    any timed in chords {
      timed.span.start <= outline.start_of(index) + mark < timed.span.end
        and timed.chord == outline.anchors[index].chord
    }
  } by {
    mark_sounds(chords, outline, index, mark)
  }
}

// Some chord covers the mark. It can only be in this anchor's time, so it has to be the anchor's.
proof fn mark_sounds(chords: [TimedChord], outline: Outline, index: Int, mark: Size) {
  require 0 <= index < outline.anchors.size
  require outline.anchors[index].marks.has(mark), mark < outline.anchors[index].length
  require tiles(chords, 0, outline.length()), every timed in chords { respects(timed, outline) }
  claim any timed in chords {
    timed.span.start <= outline.start_of(index) + mark < timed.span.end
      and timed.chord == outline.anchors[index].chord
  }

  tick = outline.start_of(index) + mark
  tick_is_covered(chords, outline.length(), tick)
}

proof fn tick_is_covered(chords: [TimedChord], end: Int, tick: Int) {
  require tiles(chords, 0, end), 0 <= tick < end
  claim any timed in chords { timed.span.start <= tick < timed.span.end }

  if chords.last() is some(last) and tick < last.span.start {
    tick_is_covered(chords[..chords.size - 1], last.span.start, tick)
  }
}
