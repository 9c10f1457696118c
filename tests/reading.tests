import elaborate { Meter, Outline, Position, Progression, Section }
import random
import ./counting { count_out, draw_meter }
import ./helpers { anchor, bars_of, busyness, in_c, in_meter }

// With no rules, the chords are just the anchors.
fn as_written(outline: Outline) -> Progression { elaborate.expand(outline, [], busyness(0)) }

fn positions(progression: Progression) -> List<Position> {
  progression.chords.map(timed => progression.position(timed) else panic("there's a meter"))
}

test "a pickup is the end of bar 0, and may start partway through a beat" {
  meter = bars_of([2, 2], beat: 4, pickup: 5)
  expect positions(as_written(in_meter(meter, [anchor("G", 5), anchor("C", 4)])))
    == [Position { bar: 0, beat: 3, ticks: 3 }, Position { bar: 1, beat: 1, ticks: 0 }]
}

test "every tick is where counting out the bars puts it" {
  var rng = random.new(each(0..200))
  meter = draw_meter(edit rng, grid: 1)
  expect positions(as_written(in_meter(meter, List.filled(120, anchor("C", 1)))))
    == count_out(meter, 120)
}

test "positions are exact, however large the meter's numbers" {
  most = Int.max_value()
  huge = Section { beat: 1 << 56, groups: List.filled(1000, most), bars: most }
  meter = Meter { sections: [huge, huge], pickup: 1 }
  expect positions(as_written(in_meter(meter, [anchor("G", 2), anchor("C", 1)]))) == [
    Position { bar: 0, beat: 1000 * i128(most), ticks: (1 << 56) - 1 },
    Position { bar: 1, beat: 1, ticks: 1 },
  ]
}

test "without a meter there's no position" {
  progression = as_written(in_c([anchor("C", 4)]))
  expect progression.position(progression.chords[0]) is none
}

test "progressions can be compared, meter and all" {
  waltz = in_meter(bars_of([3]), [anchor("C", 4)])
  expect as_written(waltz) == as_written(waltz)
  expect as_written(waltz) != as_written(Outline { ..waltz, meter: bars_of([2]) })
}
