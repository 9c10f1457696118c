// The user's meter, which says where the bars, groups and beats fall.

import ./span { Length, Tick }

pub type Count = Int where it >= 1

// A run of bars that are all alike.
pub data Section {
  // How many ticks a beat lasts.
  beat: Length,
  // How many beats each of a bar's groups has. 4/4 is [2, 2], and a waltz is [3].
  groups: List<Count>,
  // The last section goes on to the end, whatever this says.
  bars: Count = 1,
} where groups.size > 0

pub data Meter {
  sections: List<Section>,
  // The ticks before the first full bar. They end an extra bar of the first section's kind.
  pickup: Tick = 0,
} where sections.size > 0

// A stronger tick has a higher rank.
pub table Strength | rank: Int {
  off_beat         | 0
  beat             | 1
  group            | 2
  barline          | 3
}

pub spec fn Section.beats(self) -> Int { @groups.sum() }

pub spec fn Section.bar_length(self) -> Int { @beats() * @beat }

// Every beat is on the grid, and the pickup is less than a bar.
pub spec fn Meter.is_playable(self, grid: Length) -> Bool {
  @pickup % grid == 0
    and @pickup < @sections[0].bar_length()
    and every section in @sections { section.beat % grid == 0 }
}
