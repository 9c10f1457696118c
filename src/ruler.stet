// A meter that's laid out along the ticks, so that a tick's place is found without counting bars.

import ./meter { Meter, Section }
import ./span { Length, Tick }

// Bars and beats count from 1, and a pickup is in bar 0.
pub data Position {
  bar: Int,
  // A pickup is at the end of its bar, which may have more beats than an Int can count.
  beat: i128,
  // The ticks past that beat.
  ticks: Tick,
}

// One of the meter's sections.
type Stretch {
  // Its first barline, which is after any pickup, and that bar's number.
  start: Tick,
  first_bar: Int,
  beat: Length,
  // How many of a bar's beats come before each group, and then how many there are in all. These
  // aren't in ticks, which could overflow.
  boundaries: List<i128>,
}

// It leaves out the sections that would start after the last tick.
pub type Ruler { stretches: List<Stretch> }

// Callers compare progressions, and each may hold a ruler.
pub Ruler is Equal
pub Stretch is Equal

internal fn Ruler.new(meter: Meter) -> Ruler {
  var stretches = List<Stretch>(), start = meter.pickup, first_bar = 1
  for section in meter.sections {
    stretch = Stretch { start, first_bar, beat: section.beat, boundaries: boundaries_of(section) }
    stretches.push(stretch)
    start = stretch.end_after(section.bars) else break
    first_bar += section.bars
  }

  Ruler { stretches }
}

fn boundaries_of(section: Section) -> List<i128> {
  var boundaries: List<i128> = [0]
  for index, beats in section.groups { boundaries.push(boundaries[index] + beats) }
  boundaries
}

fn Stretch.beats_per_bar(self) -> i128 { @boundaries[@boundaries.size - 1] }

fn Stretch.end_after(self, bars: Int) -> Tick? { @tick_of(try @beats_per_bar().checked_mul(bars)) }

// Returns the tick that's this many beats from the first barline, or none if there's no such tick.
fn Stretch.tick_of(self, beats: i128) -> Tick? { Tick.of(@start + i128(try Int.of(beats)) * @beat) }

// How many whole beats the tick is from the first barline. In a pickup, that's negative.
fn Stretch.beats_to(self, tick: Tick) -> i128 { (tick - @start).floor_div(@beat) }

fn Ruler.stretch_at(self, tick: Tick) -> read Stretch {
  @stretches[@stretches[1..].partition_point(stretch => stretch.start <= tick)]
}

internal fn Ruler.position(self, tick: Tick) -> Position {
  stretch = @stretch_at(tick)
  beats = stretch.beats_to(tick)
  Position {
    bar: stretch.first_bar + Int(beats.floor_div(stretch.beats_per_bar())),
    beat: beats.floor_mod(stretch.beats_per_bar()) + 1,
    ticks: (tick - stretch.start).floor_mod(stretch.beat),
  }
}

// Returns the first beat after this tick, or none if that would be after the last tick.
internal fn Ruler.next_beat(self, tick: Tick) -> Tick? {
  stretch = @stretch_at(tick)
  stretch.tick_of(stretch.beats_to(tick) + 1)
}
