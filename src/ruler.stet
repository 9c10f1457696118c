// A meter that's laid out along the ticks, so that a tick's place is found without counting bars.

import ./meter { Meter, Section, Strength }
import ./span { Length, Span, Tick }

// Bars and beats count from 1, and a pickup is in bar 0.
pub data Position {
  bar: Int,
  // A pickup is at the end of its bar, which may have more beats than an Int can count.
  beat: i128,
  // The ticks past that beat.
  ticks: Tick,
}

// One of the meter's sections.
type Stretch {
  // Its first barline, which is after any pickup, and that bar's number.
  start: Tick,
  first_bar: Int,
  beat: Length,
  // How many of a bar's beats come before each group, and then how many there are in all. These
  // aren't in ticks, which could overflow.
  boundaries: List<i128>,
}

// It leaves out the sections that would start after the last tick.
pub type Ruler { stretches: List<Stretch> }

// Callers compare progressions, and each may hold a ruler.
pub Ruler is Equal
pub Stretch is Equal

internal fn Ruler.new(meter: Meter) -> Ruler {
  var stretches = List<Stretch>(), start = meter.pickup, first_bar = 1
  for section in meter.sections {
    stretch = Stretch { start, first_bar, beat: section.beat, boundaries: boundaries_of(section) }
    stretches.push(stretch)
    start = stretch.end_after(section.bars) else break
    first_bar += section.bars
  }

  Ruler { stretches }
}

fn boundaries_of(section: Section) -> List<i128> {
  var boundaries: List<i128> = [0]
  for index, beats in section.groups { boundaries.push(boundaries[index] + beats) }
  boundaries
}

fn Stretch.beats_per_bar(self) -> i128 { @boundaries[@boundaries.size - 1] }

fn Stretch.end_after(self, bars: Int) -> Tick? { @tick_of(try @beats_per_bar().checked_mul(bars)) }

// Returns the tick that's this many beats from the first barline, or none if there's no such tick.
fn Stretch.tick_of(self, beats: i128) -> Tick? { Tick.of(@start + i128(try Int.of(beats)) * @beat) }

// How many whole beats the tick is from the first barline. In a pickup, that's negative.
fn Stretch.beats_to(self, tick: Tick) -> i128 { (tick - @start).floor_div(@beat) }

fn Ruler.stretch_at(self, tick: Tick) -> read Stretch {
  @stretches[@stretches[1..].partition_point(stretch => stretch.start <= tick)]
}

internal fn Ruler.position(self, tick: Tick) -> Position {
  stretch = @stretch_at(tick)
  beats = stretch.beats_to(tick)
  Position {
    bar: stretch.first_bar + Int(beats.floor_div(stretch.beats_per_bar())),
    beat: beats.floor_mod(stretch.beats_per_bar()) + 1,
    ticks: (tick - stretch.start).floor_mod(stretch.beat),
  }
}

// Returns the beats on which the bar, the group or the beat that holds this beat starts and ends.
fn Stretch.around(self, beats: i128, strength: Strength) -> (i128, i128) {
  in_bar = beats.floor_mod(@beats_per_bar())
  barline = beats - in_bar
  match strength {
    :barline => (barline, barline + @beats_per_bar())
    :group => {
      next = @boundaries.partition_point(boundary => boundary <= in_bar)
      (barline + @boundaries[next - 1], barline + @boundaries[next])
    }
    :beat | :off_beat => (beats, beats + 1)
  }
}

// Returns the latest tick that's at least this strong, up to and including this one.
internal fn Ruler.latest(self, strength: Strength, tick: Tick) -> Tick? {
  if strength == :off_beat { return tick }

  stretch = @stretch_at(tick)
  stretch.tick_of(stretch.around(stretch.beats_to(tick), strength).0)
}

// Returns the first tick after this one that's at least this strong.
internal fn Ruler.next(self, strength: Strength, tick: Tick) -> Tick? {
  if strength == :off_beat { return Tick.of(tick + 1) }

  stretch = @stretch_at(tick)
  stretch.tick_of(stretch.around(stretch.beats_to(tick), strength).1)
}

// Returns the greatest strength among the ticks `first..=last`.
internal fn Ruler.strongest(self, first: Tick, last: Tick) -> Strength {
  for strength in [Strength.barline, :group, :beat] {
    if @latest(strength, last) is some(tick) and tick >= first { return strength }
  }

  :off_beat
}

internal fn Ruler.strength(self, tick: Tick) -> Strength { @strongest(tick, tick) }

internal fn Ruler.holds_across_stronger(self, span: Span) -> Bool {
  require span.start < span.end

  @strongest(span.start, span.end - 1).rank > @strength(span.start).rank
}
