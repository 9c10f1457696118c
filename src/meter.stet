// The user's meter, which says where the bars, groups and beats fall.

import ./span { Length, Span, Tick }

pub type Count = Int where it >= 1

// A run of bars that are all alike.
pub data Section {
  // How many ticks a beat lasts.
  beat: Length,
  // How many beats each of a bar's groups has. 4/4 is [2, 2], and a waltz is [3].
  groups: List<Count>,
  // The last section goes on to the end, whatever this says.
  bars: Count = 1,
} where groups.size > 0

pub data Meter {
  sections: List<Section>,
  // The ticks before the first full bar. They end an extra bar of the first section's kind.
  pickup: Tick = 0,
  // Whether each melody note that starts on a barline or at the start of a group is accented,
  // besides those that are flagged.
  accents_melody: Bool = false,
} where sections.size > 0

// A stronger tick has a higher rank.
pub table Strength | rank: Int {
  off_beat         | 0
  beat             | 1
  group            | 2
  barline          | 3
}

pub spec fn Section.beats(self) -> Int { @groups.sum() }

pub spec fn Section.bar_length(self) -> Int { @beats() * @beat }

// Every beat is on the grid, and the pickup is less than a bar.
pub spec fn Meter.is_playable(self, grid: Length) -> Bool {
  @pickup % grid == 0
    and @pickup < @sections[0].bar_length()
    and every section in @sections { section.beat % grid == 0 }
}

// The strength of the tick that's this far after one of the section's barlines, or before one.
pub spec fn Section.strength(self, ticks: Int) -> Strength {
  if ticks.floor_mod(@beat) == 0 { @beat_strength(ticks.floor_div(@beat)) } else { :off_beat }
}

pub spec fn Section.beat_strength(self, beats: Int) -> Strength {
  opaque

  claim result != :off_beat

  in_bar = beats.floor_mod(@beats())
  if in_bar == 0 { return :barline }
  if any count in 0..@groups.size { @groups[..count].sum() == in_bar } { :group } else { :beat }
}

// The tick of a section's first barline.
pub spec fn Meter.start_of(self, index: Int) -> Int {
  require 0 <= index <= @sections.size

  @pickup + @sections[..index].sum(section => section.bars * section.bar_length())
}

// A tick is in the last section that has started. A pickup is in the first.
pub spec fn Meter.strength(self, tick: Int) -> Strength {
  opaque

  index = range_list(0, @sections.size).find_last_where(each => @start_of(each) <= tick) else 0
  @sections[index].strength(tick - @start_of(index))
}

pub proof fn strength_in_section(meter: Meter, index: Int, tick: Int) {
  require 0 <= index < meter.sections.size
  require index == 0 or meter.start_of(index) <= tick
  require index == meter.sections.size - 1 or tick < meter.start_of(index + 1)
  claim meter.strength(tick) == meter.sections[index].strength(tick - meter.start_of(index))

  prove every later in index + 1..meter.sections.size { tick < meter.start_of(later) }
}

pub proof fn sections_start_in_order(meter: Meter, earlier: Int, later: Int) {
  require 0 <= earlier <= later <= meter.sections.size
  claim meter.start_of(earlier) + (later - earlier) <= meter.start_of(later)

  if earlier < later { sections_start_in_order(meter, earlier, later - 1) }
}

pub spec fn Meter.accents(self, tick: Int) -> Bool {
  @accents_melody and @strength(tick) is :barline | :group
}

// The span holds across no tick that's stronger than the one it starts on.
pub spec fn Meter.suits(self, span: Span) -> Bool {
  every tick in span.start..span.end { @strength(tick).rank <= @strength(span.start).rank }
}
