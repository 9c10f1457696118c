// What the user starts from.

import ./chord { Chord }
import ./melody { Melody, Note }
import ./meter { Meter }
import ./scale { Scale }
import ./span { Length, Span, Tick }

pub data Anchor {
  chord: Chord,
  length: Length,
  // The ticks on which this chord has to sound, counted from its own start.
  marks: List<Tick> = [0],
}

// The anchors follow one another from tick 0, where the melody's time starts too.
pub data Outline {
  scale: Scale,
  anchors: List<Anchor>,
  melody: Melody = Melody { notes: [], clashes: [] },
  meter: Meter? = none,
  // Whether it's played round and round, tune and all, so that tick 0 follows the last tick.
  is_loop: Bool = false,
}

pub type OutlineError =
  // These hold the index of the anchor that's at fault.
  | anchor_too_short(Size)
  | mark_outside_anchor(Size)
  | too_long(Size)
  // This holds the index of the meter's section.
  | beat_off_grid(Size)
  // A pickup belongs to the first section.
  | pickup_off_grid
  | pickup_too_long

pub OutlineError is Shown {
  fn text(self) -> Text {
    match self {
      :anchor_too_short(index) => "anchors[{index}] is shorter than min_length"
      :mark_outside_anchor(index) => "anchors[{index}] has a mark at or after its own end"
      :too_long(index) => "anchors[{index}] ends after the last tick, which is 2^56"
      :beat_off_grid(index) => "meter.sections[{index}] has a beat that isn't a multiple of grid"
      :pickup_off_grid => "the pickup to meter.sections[0] isn't a multiple of grid"
      :pickup_too_long => "the pickup to meter.sections[0] is a whole bar or more"
    }
  }
}

pub spec fn Outline.length(self) -> Int { @anchors.sum(anchor => anchor.length) }

pub spec fn Outline.start_of(self, index: Int) -> Int {
  require 0 <= index <= @anchors.size

  @anchors[..index].sum(anchor => anchor.length)
}

// The tick that's played straight after the span.
pub spec fn Outline.tick_after(self, span: Span) -> Int {
  if @is_loop and span.end == @length() { 0 } else { span.end }
}

// The melody, with the meter's accents as well as the user's.
pub spec fn Outline.accented_melody(self) -> Melody {
  opaque

  meter = @meter else return @melody
  notes = @melody.notes.map(note => Note {
    ..note,
    is_accented: note.is_accented or meter.accents(note.start),
  })

  Melody { ..@melody, notes }
}

// The chord clashes with no accented note that's heard during the span.
pub spec fn Outline.suits(self, chord: Chord, span: Span) -> Bool {
  opaque

  melody = @accented_melody()
  if @is_loop { melody.suits_in_loop(chord, span, @length()) } else { melody.suits(chord, span) }
}

// The anchors, just as they are, keep every promise that's made of a progression.
pub spec fn Outline.is_playable(self, min_length: Int) -> Bool {
  @length() <= 1 << 56 and every anchor in @anchors {
    anchor.length >= min_length and every mark in anchor.marks { mark < anchor.length }
  }
}

// Returns the boundaries: the tick where each anchor starts, and then where the last ends.
pub fn check_anchors(outline: Outline, min_length: Length) -> List<Tick> fails OutlineError {
  claim succeeds == outline.is_playable(min_length)
  claim if succeeds {
    result.size == outline.anchors.size + 1
      and every index, tick in result { tick == outline.start_of(index) }
  }

  var boundaries: List<Tick> = [0]
  for index, anchor in outline.anchors {
    invariant boundaries.size == index + 1
    invariant every earlier, tick in boundaries { tick == outline.start_of(earlier) }

    if anchor.length < min_length { fail :anchor_too_short(index) }
    if anchor.marks.any(mark => mark >= anchor.length) { fail :mark_outside_anchor(index) }
    boundaries.push(Tick.of(boundaries[index] + anchor.length) else fail :too_long(index))
  }

  boundaries
}

pub spec fn Outline.has_playable_meter(self, grid: Length) -> Bool {
  meter = @meter else return true
  meter.is_playable(grid)
}

pub fn check_meter(outline: Outline, grid: Length) fails OutlineError {
  claim succeeds == outline.has_playable_meter(grid)
  claim never panics

  meter = outline.meter else return
  for index, section in meter.sections {
    if section.beat % grid != 0 { fail :beat_off_grid(index) }
  }

  if meter.pickup % grid != 0 { fail :pickup_off_grid }

  // This compares beats, since a bar's ticks may be too many even for an i128.
  first = meter.sections[0]
  if meter.pickup / first.beat >= first.groups.sum(beats => i128(beats)) { fail :pickup_too_long }
}
