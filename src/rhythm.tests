fn lengths(start: Tick, end: Tick, shares: [Share], grid: Length) -> Text {
  spans = divide_on_grid(Span { start, end }, shares, grid) else return "no room"
  "{spans.map(span => span.length())}"
}

expect lengths(0, 8, [3, 1], 1) == "[6, 2]"
expect lengths(0, 10, [1, 1, 1], 1) == "[3, 4, 3]"
expect lengths(0, 1440, [1, 1], 480) == "[960, 480]"
expect lengths(1, 10, [1, 1], 4) == "[3, 6]"
expect lengths(1, 10, [5], 4) == "[9]"
expect lengths(0, 4, [1, 1], 4) == "no room"
expect lengths(0, 1 << 56, [0xffff_ffff, 0xffff_ffff], 1) == "[{1 << 55}, {1 << 55}]"

test "the spans fill the time, and each cut is the nearest on the grid" {
  span = Span { start: each(0..4), end: each(20..26) }
  shares: List<Share> = [each(2, 3), each(2, 3), each(2, 3)]
  grid = each(1..5)
  spans = divide_on_grid(span, shares, grid) else panic("there is room for each share")
  [first, second, third] = spans else panic("each share has a span")

  expect first.start == span.start and third.end == span.end
  expect first.end == second.start and second.end == third.start
  for (end, before) in [(first.end, shares[0]), (second.end, shares[0] + shares[1])] {
    ideal = F64(span.start) + F64(span.length()) * F64(before) / F64(shares.sum())
    expect end % grid == 0 and (F64(end) - ideal).abs() <= F64(grid) / 2.0
  }
}
