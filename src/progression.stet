// What an expansion returns.

import ./scale { Scale }
import ./timeline { TimedChord }
import ./tree { Tree }

pub data Progression {
  scale: Scale,
  // The chords to play, in order.
  chords: List<TimedChord>,
  tree: Tree,
  // How many chords it's short of the busyness, because no rule fitted any more.
  shortfall: Size,
}

// Writes each chord with its length, as in "C:4 G7:2 C:2".
pub Progression is Shown {
  fn text(self) -> Text {
    @chords.map(timed => "{@scale.symbol_of(timed.chord)}:{timed.span.length()}").join(" ")
  }
}
