// The chords as they stand. The search may propose any change, and this module decides whether it's
// allowed, so none of the promises about time, anchors, the meter and the melody depends on the
// search.

import ./chord { Chord }
import ./melody { Melody, Note, one_pass_is_enough }
import ./outline { Outline, OutlineError, check_anchors }
import ./ruler { Ruler }
import ./span { Length, Span, Tick }
import ./tree { Node, NodeId }

pub data TimedChord {
  span: Span,
  chord: Chord,
  // The index of the anchor whose time this chord is in.
  anchor: Size,
  // Its leaf in the tree.
  node: NodeId,
}

// The chords fill the ticks from `start` to `end` in order, with no gap and no overlap.
pub spec fn tiles(chords: [TimedChord], start: Int, end: Int) -> Bool {
  if chords.size == 0 { return start == end }
  chords[0].span.start == start
    and chords[chords.size - 1].span.end == end
    and every at in 1..chords.size { chords[at - 1].span.end == chords[at].span.start }
}

// The chord is inside its anchor's time. Unless it's that anchor's own chord, it keeps off the
// marked ticks and suits the melody.
pub spec fn respects(timed: TimedChord, outline: Outline) -> Bool {
  anchor = outline.anchors.get(timed.anchor) else return false
  start = outline.start_of(timed.anchor)
  is_unmarked = every mark in anchor.marks {
    not (timed.span.start <= start + mark < timed.span.end)
  }

  start <= timed.span.start
    and timed.span.end <= start + anchor.length
    and (timed.chord == anchor.chord or (is_unmarked and outline.suits(timed.chord, timed.span)))
}

// The chord holds across no stronger tick than the one it starts on, unless it starts where its
// anchor does.
pub spec fn follows_meter(timed: TimedChord, outline: Outline) -> Bool {
  meter = outline.meter else return true
  timed.anchor < outline.anchors.size
    and (timed.span.start == outline.start_of(timed.anchor) or meter.suits(timed.span))
}

pub type Timeline {
  pub readonly outline: Outline,
  pub readonly min_length: Length,
  pub readonly ruler: Ruler?,
  pub readonly chords: List<TimedChord>,
  boundaries: List<Tick>,
  melody: Melody,
  // In a loop, the notes that sound on over its start.
  held_over: Melody?,
}
  claim @ruler?.meter == @outline.meter
  claim @melody == @outline.accented_melody()
  claim @boundaries.size == @outline.anchors.size + 1
    and every index, tick in @boundaries { tick == @outline.start_of(index) }
  claim @held_over
    == if @outline.is_loop { @melody.held_over(@boundaries[@outline.anchors.size]) } else { none }
  claim tiles(@chords, 0, @outline.length())
  claim every timed in @chords { timed.span.length() >= @min_length }
  claim every timed in @chords { respects(timed, @outline) }
  claim every timed in @chords { follows_meter(timed, @outline) }

// Starts with one chord for each anchor. The anchors are the tree's first nodes.
pub fn Timeline.new(outline: Outline, min_length: Length) -> Timeline fails OutlineError {
  claim succeeds == outline.is_playable(min_length)
  claim if succeeds {
    identical(result.outline, outline)
      and result.min_length == min_length
      and result.chords.size == outline.anchors.size
  }

  boundaries = check_anchors(outline, min_length)
  chords = List.filled_by(outline.anchors.size, anchor => TimedChord {
    span: Span { start: boundaries[anchor], end: boundaries[anchor + 1] },
    chord: outline.anchors[anchor].chord,
    anchor,
    node: anchor,
  })

  ruler = outline.meter.map(meter => Ruler.new(meter))
  melody = accent_melody(outline, ruler)
  end = boundaries[outline.anchors.size]
  held_over: Melody? = if outline.is_loop { melody.held_over(end) } else { none }
  Timeline { outline, min_length, ruler, chords, boundaries, melody, held_over }
}

fn accent_melody(outline: Outline, ruler: Ruler?) -> Melody {
  proved require ruler?.meter == outline.meter
  claim result == outline.accented_melody()

  laid_out = ruler else return outline.melody
  if not laid_out.meter.accents_melody { return outline.melody }

  notes = outline.melody.notes.map(note => Note {
    ..note,
    is_accented: note.is_accented or laid_out.strength(note.start) is :barline | :group,
  })

  Melody { ..outline.melody, notes }
}

// Returns the index of the chord that's played at this one, which may be beyond either end.
pub fn Timeline.wrap(self, at: Int) -> Size? { wrap_index(at, @chords.size, @outline.is_loop) }

// In a loop, the first of the chords comes after the last.
pub fn wrap_index(at: Int, count: Size, is_loop: Bool) -> Size? {
  if 0 <= at < count { return at }
  if not is_loop or count == 0 { return none }
  at.floor_mod(count)
}

// Puts the children in place of the chord at this index, or returns false and changes nothing.
// Their ids in the tree count up from `first`.
pub fn Timeline.replace(edit self, at: Size, children: [Node], first: NodeId) -> Bool {
  require at < @chords.size
  spec before = old @chords

  claim identical(@outline, old @outline) and @min_length == old @min_length
  claim @chords
    == if result {
      before[..at] + timed_chords(children, before[at].anchor, first) + before[at + 1..]
    } else {
      before
    }

  claim if result {
    tiles(
      timed_chords(children, before[at].anchor, first),
      before[at].span.start,
      before[at].span.end,
    )
  }

  // Only what's kept of the old chord may clash.
  claim if result {
    every child in children {
      keeps(child, before[at]) or @outline.suits(child.harmony.chord, child.span)
    }
  }

  replaced = @chords[at]
  pieces = timed_chords(children, replaced.anchor, first)
  if not is_tiling(pieces, replaced.span) { return false }
  if not children.all(child => @allows(child, replaced)) { return false }

  @chords.replace_range(at, at + 1, pieces)
  true
}

fn timed_chords(nodes: [Node], anchor: Size, first: NodeId) -> List<TimedChord> {
  List.filled_by(nodes.size, index => TimedChord {
    span: nodes[index].span,
    chord: nodes[index].harmony.chord,
    anchor,
    node: first + index,
  })
}

fn is_tiling(pieces: [TimedChord], span: Span) -> Bool {
  claim result == tiles(pieces, span.start, span.end)

  var reached = span.start
  for piece in pieces {
    if piece.span.start != reached { return false }
    reached = piece.span.end
  }

  reached == span.end
}

// A preparation or a replacement is a new chord, even if it happens to have the same notes.
fn keeps(child: Node, replaced: TimedChord) -> Bool {
  child.is_continuation() and child.harmony.chord == replaced.chord
}

fn Timeline.allows(self, child: Node, replaced: TimedChord) -> Bool {
  claim if result { child.span.length() >= @min_length }
  claim if result and respects(replaced, @outline) {
    respects(TimedChord { ..replaced, span: child.span, chord: child.harmony.chord }, @outline)
      and follows_meter(TimedChord { ..replaced, span: child.span }, @outline)
  }

  (chord, span) = (child.harmony.chord, child.span)
  if not replaced.span.contains(span) or span.length() < @min_length { return false }

  // Even a piece that's kept of the old chord has to follow the meter.
  start = @boundaries[replaced.anchor]
  if @ruler is some(ruler) and span.start != start and ruler.holds_across_stronger(span) {
    return false
  }

  if keeps(child, replaced) { return true }

  is_marked = @outline.anchors[replaced.anchor].marks.any(mark => span.has(start + mark))
  (chord == replaced.chord or not is_marked) and not @clashes(chord, span)
}

fn Timeline.clashes(self, chord: Chord, span: Span) -> Bool {
  claim if span.start < span.end <= @outline.length() {
    result == not @outline.suits(chord, span)
  } by {
    one_pass_is_enough(@melody, chord, span, @boundaries[@outline.anchors.size])
  }

  @melody.clashes_with(chord, span) or @held_over?.clashes_with(chord, span) == true
}
