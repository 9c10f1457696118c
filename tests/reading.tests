import elaborate { Intervals, Meter, Outline, Position, Progression, Scale, Section }
import random
import ../presets
import ./models/meter { count_out }
import ./generators { draw_meter }
import ./helpers { anchor, bars_of, in_c, in_meter, options_for }

// With no rules, the chords are just the anchors.
fn as_written(outline: Outline) -> Progression { elaborate.expand(outline, [], options_for(0)) }

fn positions(progression: Progression) -> List<Position> {
  progression.chords.map(timed => progression.position(timed) else panic("there's a meter"))
}

test "a pickup is the end of bar 0, and may start partway through a beat" {
  meter = bars_of([2, 2], beat: 4, pickup: 5)
  expect positions(as_written(in_meter(meter, [anchor("G", 5), anchor("C", 4)])))
    == [Position { bar: 0, beat: 3, ticks: 3 }, Position { bar: 1, beat: 1, ticks: 0 }]
}

test "every tick is where counting out the bars puts it" {
  var rng = random.new(each(0..200))
  meter = draw_meter(edit rng, grid: 1)
  expect positions(as_written(in_meter(meter, List.filled(120, anchor("C", 1)))))
    == count_out(meter, 120)
}

test "positions are exact, however large the meter's numbers" {
  most = Int.max_value()
  huge = Section { beat: 1 << 56, groups: List.filled(1000, most), bars: most }
  meter = Meter { sections: [huge, huge], pickup: 1 }
  expect positions(as_written(in_meter(meter, [anchor("G", 2), anchor("C", 1)]))) == [
    Position { bar: 0, beat: 1000 * i128(most), ticks: (1 << 56) - 1 },
    Position { bar: 1, beat: 1, ticks: 1 },
  ]
}

test "without a meter there's no position and no chart" {
  progression = as_written(in_c([anchor("C", 4)]))
  expect progression.position(progression.chords[0]) is none
  expect progression.chart() is none and as_written(in_c([])).chart() is none
}

test "a chart has a cell for each beat" {
  outline = in_meter(bars_of([2, 2]), [anchor("C", 4), anchor("F", 2), anchor("G7", 2)])
  expect as_written(outline).chart() == "| C . . . | F . G7 . |"
  expect as_written(Outline { ..outline, anchors: [] }).chart() == ""
}

test "a beat that's partly inside the outline has a cell, which may list several chords" {
  anchors = [anchor("A", 1), anchor("D", 3), anchor("F#m", 3), anchor("D", 3)]
  outline = in_meter(bars_of([3], beat: 4, pickup: 1), anchors)
  expect as_written(Outline { ..outline, scale: Scale.parse("D major") }).chart()
    == "| A | D,F#m D . |"
}

test "a chord that has no name takes one cell of a chart" {
  outline = Outline {
    ..in_meter(bars_of([2, 2]), [anchor("Dm", 8, marks: [7])]),
    scale: Scale { tonic: 2, mode: Intervals.of([0, 3, 5, 7, 10]) },
  }

  options = options_for(2, seed: each(0..10))
  expect elaborate.expand(outline, [presets.fifth_above], options).chart()
    == "| C(0-5-9) . . . | Dm . . . |"
}

test "a chart may reach the last tick" {
  meter = bars_of([Int.max_value()], beat: 1 << 56, pickup: 1)
  expect as_written(in_meter(meter, [anchor("C", 1 << 56)])).chart() == "| C | . |"
}

test "a chart has each chord in the beat where counting out the bars puts it" {
  var rng = random.new(each(0..200))
  meter = draw_meter(edit rng, grid: 1)
  anchors =
    List.filled_by(rng.between(1, 12), at => anchor(["C", "F", "G"][at % 3], rng.between(1, 7)))
  progression = as_written(in_meter(meter, anchors))
  ticks = count_out(meter, anchors.sum(written => written.length))

  bars = ticks.chunks_by(tick => tick.bar).map(bar => {
    cells = bar.chunks_by(tick => tick.beat).map(beat => {
      chords = progression.chords.filter(timed => beat.has(ticks[timed.span.start]))
      if chords.is_empty() { "." } else { chords.map(timed => "{timed.chord}").join(",") }
    })

    cells.join(" ")
  })

  expect progression.chart() == "| {bars.join(" | ")} |"
}

test "progressions can be compared, meter and all" {
  waltz = in_meter(bars_of([3]), [anchor("C", 4)])
  expect as_written(waltz) == as_written(waltz)
  expect as_written(waltz) != as_written(Outline { ..waltz, meter: bars_of([2]) })
}
