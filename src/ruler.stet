// A meter that's laid out along the ticks, so that a tick's place is found without counting bars.

// No meter may cause a panic, however large its numbers.
must not panic

import ./meter { Meter, Section, Strength, sections_start_in_order, strength_in_section }
import ./span { Span, Tick }

// Bars and beats count from 1, and a pickup is in bar 0.
pub data Position {
  bar: Int,
  // A pickup is at the end of its bar, which may have more beats than an Int can count.
  beat: i128,
  // The ticks past that beat.
  ticks: Tick,
}

// A bar has fewer than 2^56 groups, each of fewer than 2^63 beats.
type Beats = i128 where 0 <= it <= 1 << 119

// One of the meter's sections.
type Stretch {
  section: Section,
  // Its first barline, which is after any pickup, and that bar's number.
  start: Tick,
  first_bar: Int,
  // How many of a bar's beats come before each group, and then how many there are in all. These
  // aren't in ticks, which could overflow.
  group_edges: List<Beats>,
}
  claim 1 <= @first_bar <= @start + 1
  claim @group_edges.size == @section.groups.size + 1
    and every count, edge in @group_edges { edge == @section.groups[..count].sum() }

// It leaves out the sections that would start after the last tick.
pub type Ruler { pub readonly meter: Meter, stretches: List<Stretch> }
  claim 1 <= @stretches.size <= @meter.sections.size
    and (@stretches.size == @meter.sections.size or @meter.start_of(@stretches.size) > 1 << 56)
    and every index, stretch in @stretches {
      stretch.section == @meter.sections[index] and stretch.start == @meter.start_of(index)
    }

// Callers compare progressions, and each may hold a ruler.
pub Ruler is Equal
pub Stretch is Equal

internal fn Ruler.new(meter: Meter) -> Ruler {
  claim result.meter == meter

  var stretches = List<Stretch>(), start = meter.pickup, first_bar = 1
  for index, section in meter.sections {
    invariant stretches.size == index and start == meter.start_of(index)
    invariant every earlier, stretch in stretches {
      stretch.section == meter.sections[earlier] and stretch.start == meter.start_of(earlier)
    }

    stretch = Stretch { section, start, first_bar, group_edges: group_edges_of(section) }
    stretches.push(stretch)
    start = stretch.end_after(section.bars) else break
    first_bar += section.bars
  }

  Ruler { meter, stretches }
}

fn group_edges_of(section: Section) -> List<Beats> {
  claim result.size == section.groups.size + 1
    and every count, edge in result { edge == section.groups[..count].sum() }

  var group_edges: List<Beats> = [0]
  for index, beats in section.groups {
    invariant group_edges.size == index + 1 and group_edges[index] <= index * (1 << 63)

    group_edges.push(group_edges[index] + beats)
  }

  group_edges
}

fn Stretch.beats_per_bar(self) -> i128 {
  claim result == @section.beats() and result >= 1

  @group_edges[@group_edges.size - 1]
}

fn Stretch.end_after(self, bars: Int) -> Tick? { @tick_of(try @beats_per_bar().checked_mul(bars)) }

// Returns the tick that's this many beats from the first barline, or none if there's no such tick.
fn Stretch.tick_of(self, beats: i128) -> Tick? {
  Tick.of(@start + i128(try Int.of(beats)) * @section.beat)
}

// How many whole beats the tick is from the first barline. In a pickup, that's negative.
fn Stretch.beats_to(self, tick: Tick) -> Int { (tick - @start).floor_div(@section.beat) }

fn Ruler.stretch_at(self, tick: Tick) -> read Stretch {
  claim result.start <= tick or result.start == @meter.pickup
  claim every other in 0..=tick {
    if other >= result.start or result.start == @meter.pickup {
      @meter.strength(other) == result.section.strength(other - result.start)
    }
  }

  index = @stretches[1..].partition_point(stretch => stretch.start <= tick)
  proof sections_start_in_order(@meter, 0, index)
  prove every other in 0..=tick {
    if index == 0 or other >= @meter.start_of(index) {
      @meter.strength(other) == @meter.sections[index].strength(other - @meter.start_of(index))
    }
  } by {
    strength_in_section(@meter, index, other)
  }

  @stretches[index]
}

internal fn Ruler.position(self, tick: Tick) -> Position {
  stretch = @stretch_at(tick)
  beats = i128(stretch.beats_to(tick))
  Position {
    bar: stretch.first_bar + Int(beats.floor_div(stretch.beats_per_bar())),
    beat: beats.floor_mod(stretch.beats_per_bar()) + 1,
    ticks: (tick - stretch.start).floor_mod(stretch.section.beat),
  }
}

// Returns the beats on which the bar, the group or the beat that holds this beat starts and ends.
fn Stretch.around(self, beats: Int, strength: Strength) -> (i128, i128) {
  claim result.0 <= beats and (beats < 0 or result.0 >= 0)
  claim @section.beat_strength(result.0).rank >= strength.rank
  claim every later in result.0 + 1..=beats { @section.beat_strength(later).rank < strength.rank }

  in_bar = i128(beats).floor_mod(@beats_per_bar())
  barline = beats - in_bar
  prove every beat in barline..=beats { beat.floor_mod(@section.beats()) == beat - barline } by {
    same_bar(beats, beat, @section.beats())
  }

  match strength {
    :barline => (barline, barline + @beats_per_bar())
    :group => {
      next = @group_edges.partition_point(edge => edge <= in_bar)
      (barline + @group_edges[next - 1], barline + @group_edges[next])
    }
    :beat | :off_beat => (beats, i128(beats) + 1)
  }
}

proof fn same_bar(beats: Int, earlier: Int, per_bar: Int) {
  require per_bar >= 1, beats - beats.floor_mod(per_bar) <= earlier <= beats
  claim earlier.floor_mod(per_bar) == beats.floor_mod(per_bar) - (beats - earlier)
}

fn Stretch.latest(self, strength: Strength, tick: Tick) -> Tick? {
  proved require strength != :off_beat
  claim if tick >= @start { result is some(found) and found >= @start }
  claim if result is some(found) {
    found <= tick and @section.strength(found - @start).rank >= strength.rank
  }

  claim every later in (result else -1) + 1..=tick {
    @section.strength(later - @start).rank < strength.rank
  }

  @tick_of(@around(@beats_to(tick), strength).0)
}

// Returns the latest tick that's at least this strong, up to and including this one.
internal fn Ruler.latest(self, strength: Strength, tick: Tick) -> Tick? {
  claim if result is some(found) {
    found <= tick and @meter.strength(found).rank >= strength.rank
  }

  claim every later in (result else -1) + 1..=tick { @meter.strength(later).rank < strength.rank }

  if strength == :off_beat { return tick }

  @stretch_at(tick).latest(strength, tick)
}

// Returns the first tick after this one that's at least this strong.
internal fn Ruler.next(self, strength: Strength, tick: Tick) -> Tick? {
  if strength == :off_beat { return Tick.of(tick + 1) }

  stretch = @stretch_at(tick)
  stretch.tick_of(stretch.around(stretch.beats_to(tick), strength).1)
}

// Returns the greatest strength among the ticks `first..=last`.
internal fn Ruler.strongest(self, first: Tick, last: Tick) -> Strength {
  claim every tick in first..=last { @meter.strength(tick).rank <= result.rank }
  claim if first <= last {
    any tick in first..=last { @meter.strength(tick) == result }
  }

  for strength in [Strength.barline, :group, :beat] {
    if @latest(strength, last) is some(tick) and tick >= first { return strength }
  }

  :off_beat
}

internal fn Ruler.strength(self, tick: Tick) -> Strength {
  claim result == @meter.strength(tick)

  @strongest(tick, tick)
}

internal fn Ruler.holds_across_stronger(self, span: Span) -> Bool {
  proved require span.start < span.end
  claim result == not @meter.suits(span)

  @strongest(span.start, span.end - 1).rank > @strength(span.start).rank
}
