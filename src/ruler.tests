// Writes a digit for each tick, from 0 for the weakest to 3 for a barline.
fn strengths(meter: Meter, length: Size) -> Text {
  ruler = Ruler.new(meter)
  List.filled_by(length, tick => "{ruler.strength(tick).rank}").join("")
}

test "a barline is strongest, then a group, then a beat" {
  seven = Section { beat: 1, groups: [2, 2, 3] }
  waltz = Section { beat: 2, groups: [3] }
  expect strengths(Meter { sections: [seven] }, 15) == "312121131212113"
  expect strengths(Meter { sections: [seven], pickup: 4 }, 7) == "1211312"
  expect strengths(Meter { sections: [waltz, seven], pickup: 3 }, 18) == "010301010312121131"
}

test "the strong ticks on either side are those that a scan finds" {
  sections: List<Section> = [
    Section { beat: each(1, 2), groups: [each(1, 2), 3], bars: each(1, 2) },
    Section { beat: 3, groups: [2, 1] },
  ]

  ruler = Ruler.new(Meter { sections, pickup: each(0..4) })
  strength = each(Strength.all)
  strong = List
    .filled_by(60, tick => Tick(tick))
    .filter(tick => ruler.strength(tick).rank >= strength.rank)
  for tick in 0..50 {
    expect ruler.latest(strength, tick) == strong.last_where(other => other <= tick)
    expect ruler.next(strength, tick) == strong.first_where(other => other > tick)
  }
}

test "a barline may be before the first tick, or after the last" {
  huge = Section { beat: 1 << 56, groups: List.filled(1000, Int.max_value()) }
  ruler = Ruler.new(Meter { sections: [huge], pickup: 5 })
  expect ruler.latest(:barline, 4) is none and ruler.next(:barline, 4) == 5
  expect ruler.latest(:barline, 1 << 56) == 5 and ruler.next(each(Strength.all), 1 << 56) is none
}
