// Counts out a meter slowly and plainly, from the words of NOTES.md.

import elaborate { Count, Length, Meter, Position, Section }
import random

// Its beats and its pickup are on the grid.
pub fn draw_meter(edit rng: random.Rng, grid: Length) -> Meter {
  sections = List.filled_by(rng.between(1, 3), _ => Section {
    beat: grid * rng.between(1, 3),
    groups: List.filled_by(rng.between(1, 3), _ => Count(rng.between(1, 3))),
    bars: rng.between(1, 3),
  })

  bar_length = sections[0].beat * sections[0].groups.sum()
  Meter { sections, pickup: if rng.chance(0.5) { grid * rng.below(bar_length / grid) } else { 0 } }
}

// Returns the position of each tick, by writing out one bar after another.
pub fn count_out(meter: Meter, length: Size) -> List<Position> {
  var ticks = copy count_bar(meter.sections[0], bar: 0).last_items(meter.pickup), bar = 0
  for index, section in meter.sections {
    for _ in 0..if index == meter.sections.size - 1 { length } else { section.bars } {
      bar += 1
      if ticks.size < length { ticks.append(count_bar(section, bar)) }
    }
  }

  copy ticks[..length]
}

fn count_bar(section: Section, bar: Int) -> List<Position> {
  var positions = List<Position>()
  for beat in 1..=section.groups.sum() {
    for ticks in 0..section.beat { positions.push(Position { bar, beat, ticks }) }
  }

  positions
}
