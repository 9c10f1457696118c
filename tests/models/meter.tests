// A slow model of a meter, which counts it out from the words of README.md and NOTES.md.

import elaborate { Length, Meter, Options, Position, Section, Span, Tick }

// Returns the position of each tick, by writing out one bar after another.
pub fn count_out(meter: Meter, length: Size) -> List<Position> {
  var ticks = copy count_bar(meter.sections[0], bar: 0).last_items(meter.pickup), bar = 0
  for index, section in meter.sections {
    for _ in 0..if index == meter.sections.size - 1 { length } else { section.bars } {
      bar += 1
      if ticks.size < length { ticks.append(count_bar(section, bar)) }
    }
  }

  copy ticks[..length]
}

fn count_bar(section: Section, bar: Int) -> List<Position> {
  var positions = List<Position>()
  for beat in 1..=section.groups.sum() {
    for ticks in 0..section.beat { positions.push(Position { bar, beat, ticks }) }
  }

  positions
}

// A section's first barline, and the ticks from a barline to each group and to the bar's end.
type Run { start: i128, beat: Length, group_starts: List<i128>, bar_length: i128 }

pub type Pulse { runs: List<Run> }

pub fn Pulse.new(meter: Meter) -> Pulse {
  var runs = List<Run>(), start = i128(meter.pickup)
  for section in meter.sections {
    var group_starts = List<i128>(), bar_length: i128 = 0
    for beats in section.groups {
      group_starts.push(bar_length)

      // All the groups that outlast time itself sound alike.
      bar_length += min(beats, (1 << 57) / section.beat) * section.beat
    }

    runs.push(Run { start, beat: section.beat, group_starts, bar_length })
    start += min(bar_length, 1 << 57) * section.bars
    if start > 1 << 56 { break }
  }

  Pulse { runs }
}

// It's 3 for a barline, 2 for the start of a group, 1 for another beat, and otherwise 0.
pub fn Pulse.strength(self, tick: i128) -> Int {
  run = @runs.last_where(each => each.start <= tick) else @runs[0]
  in_bar = (tick - run.start).floor_mod(run.bar_length)
  if in_bar == 0 { return 3 }
  if run.group_starts.has(in_bar) { return 2 }
  if in_bar % run.beat == 0 { 1 } else { 0 }
}

// Returns the ticks of `first..=last` that are on the grid. If there are too many to try, it
// returns those of each kind that are next to either end, or to one of the places.
fn Pulse.ticks(self, first: i128, last: i128, grid: Length, places: [i128]) -> List<i128> {
  var ticks = List<i128>()
  if last - first < 32 {
    ticks = List.filled_by(Int(max(last - first + 1, 0)), step => first + step)
  } else {
    for place in places + [first, last] {
      ticks.extend([place / grid * grid, place / grid * grid + grid])
      for run in @runs {
        beat = place - (place - run.start).floor_mod(run.beat)
        barline = place - (place - run.start).floor_mod(run.bar_length)
        ticks.extend([beat, beat + run.beat, barline + run.bar_length])
        ticks.append(run.group_starts.map(group => barline + group))
      }
    }
  }

  ticks.filter(tick => first <= tick <= last and tick % grid == 0)
}

pub fn Pulse.holds_across_stronger(self, span: Span) -> Bool {
  @ticks(span.start, span.end - 1, grid: 1, places: [])
    .any(tick => @strength(tick) > @strength(span.start))
}

// Returns a tick for each of the ideal places, which are multiplied by `total`.
pub fn Pulse.cuts(self, span: Span, ideals: [i128], total: i128, options: Options) -> List<Tick>? {
  if ideals.is_empty() { return [] }

  (first, last) = (span.start + options.min_length, span.end - options.min_length)
  ticks = @ticks(first, last, options.grid, places: ideals.map(ideal => ideal / total))
  strongest = try ticks.map(tick => @strength(tick)).max()

  var nearest = i128.max_value(), chosen: Tick = 0, cut = 0
  for tick in ticks.sorted().reversed() {
    if @strength(tick) < strongest { continue }

    for index, ideal in ideals {
      distance = (tick * total - ideal).abs()
      if distance < nearest { (nearest, chosen, cut) = (distance, Tick(tick), index) }
    }
  }

  before = try @cuts(Span { start: span.start, end: chosen }, ideals[..cut], total, options)
  after = try @cuts(Span { start: chosen, end: span.end }, ideals[cut + 1..], total, options)
  before + [chosen] + after
}
