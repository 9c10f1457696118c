import elaborate { Anchor, Length, Meter, Options, Section }
import ./helpers { anchor, bars_of, in_c, in_meter }

fn refusal(second: Anchor) -> Text {
  options = Options { busyness: 2, min_length: 2 }
  _ = elaborate.expand(in_c([anchor("C", 4), second]), [], options) catch e { return "{e}" }
  "accepted"
}

test "a refusal says which anchor is at fault, and why" {
  expect refusal(anchor("G", 1)) == "anchors[1] is shorter than min_length"
  expect refusal(anchor("G", 2, marks: [0, 2])) == "anchors[1] has a mark at or after its own end"
  expect refusal(anchor("G", 1 << 56)) == "anchors[1] ends after the last tick, which is 2^56"
  expect refusal(anchor("G", 2, marks: [0, 1])) == "accepted"
}

fn meter_refusal(meter: Meter, grid: Length) -> Text {
  outline = in_meter(meter, [anchor("C", 4)][..each(0, 1)])
  options = Options { busyness: 2, min_length: 1, grid }
  _ = elaborate.expand(outline, [], options) catch e { return "{e}" }
  "accepted"
}

test "a beat has to be on the grid, even in a section that's never reached" {
  section = Section { beat: 4, groups: [2, 2] }
  meter = Meter { sections: [section, Section { ..section, beat: 6 }] }
  (grid, answer) = each(
    (2, "accepted"),
    (3, "meter.sections[0] has a beat that isn't a multiple of grid"),
    (4, "meter.sections[1] has a beat that isn't a multiple of grid"),
  )

  expect meter_refusal(meter, grid) == answer
}

test "a pickup has to be on the grid, and less than a bar" {
  (pickup, answer) = each(
    (1, "the pickup to meter.sections[0] isn't a multiple of grid"),
    (14, "accepted"),
    (16, "the pickup to meter.sections[0] is a whole bar or more"),
    (1 << 56, "the pickup to meter.sections[0] is a whole bar or more"),
  )

  expect meter_refusal(bars_of([2, 2], beat: 4, pickup), grid: 2) == answer
}

test "a bar may be longer than any number can say" {
  meter = bars_of(List.filled(1000, Int.max_value()), beat: 1 << 56, pickup: 1 << 56)
  expect meter_refusal(meter, grid: 1) == "accepted"
}
