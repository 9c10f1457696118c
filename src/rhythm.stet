// Divides a chord's time among its replacements.

import ./meter { Strength }
import ./part { Share }
import ./ruler { Ruler }
import ./span { Length, Span, Tick }

// What decides where a cut may go.
pub data Rhythm { grid: Length, min_length: Length, ruler: read Ruler? }

// Returns a span for each share, or none if there's no room for them.
pub fn Rhythm.divide(self, span: Span, shares: [Share]) -> List<Span>? {
  ruler = @ruler else return divide_on_grid(span, shares, @grid)
  @divide_in_meter(ruler, span, shares)
}

// Returns a span for each share. Each cut between them moves to the nearest multiple of `grid`, or
// the later of two, so that three beats are halved as two and one. Returns none if that would leave
// a share with no time.
fn divide_on_grid(span: Span, shares: [Share], grid: Length) -> List<Span>? {
  total = shares.sum(share => Int(share))
  var spans = List<Span>(), start = span.start, shares_so_far = 0
  for share in shares {
    shares_so_far += share
    end = if shares_so_far == total { span.end } else { cut(span, shares_so_far, total, grid) }
    if end <= start or end > span.end { return none }

    spans.push(Span { start, end: Tick(end) })
    start = Tick(end)
  }

  spans
}

// Returns the multiple of `grid` that's nearest to `shares / total` of the way through the span.
fn cut(span: Span, shares: Int, total: Int, grid: Length) -> Int {
  // Both are multiplied by the total, so that nothing is rounded twice.
  ideal = i128(span.start) * total + i128(span.length()) * shares
  step = i128(grid) * total
  Int((ideal + step / 2) / step) * grid
}

// Some time that's still to be shared among the shares `first..end`.
type Room { span: Span, first: Size, end: Size }

// Places one cut at a time, each on one of the strongest ticks that are left to it.
fn Rhythm.divide_in_meter(self, ruler: Ruler, span: Span, shares: [Share]) -> List<Span>? {
  // Where each share would ideally start. These are multiplied by the total, so that they're exact.
  total = shares.sum(share => Int(share))
  var ideals = List<i128>(), ideal = i128(span.start) * total
  for share in shares {
    ideals.push(ideal)
    ideal += i128(span.length()) * share
  }

  var spans = List<Span>(), rooms: List<Room> = [Room { span, first: 0, end: shares.size }]
  for _ in 0..2 * shares.size - 1 {
    room = rooms.pop() else panic("there's a room for each share and each cut")
    if room.end - room.first == 1 {
      spans.push(room.span)
      continue
    }

    ticks = try @strongest_ticks(ruler, room.span)
    (index, tick) = ticks.nearest_cut(ideals[room.first + 1..room.end], total)
    middle = room.first + 1 + index
    rooms.push(Room {
      span: Span { start: tick, end: room.span.end },
      first: middle,
      end: room.end,
    })

    rooms.push(Room {
      span: Span { start: room.span.start, end: tick },
      first: room.first,
      end: middle,
    })
  }

  spans
}

// The ticks of `first..=last` that are on the grid and have this strength. There's at least one.
type StrongTicks { ruler: read Ruler, grid: Length, first: Tick, last: Tick, strength: Strength }

// Returns none if no tick on the grid is far enough from both ends of the span.
fn Rhythm.strongest_ticks(self, ruler: Ruler, span: Span) -> StrongTicks? {
  first = (span.start + @min_length).round_up(@grid)
  last = (span.end - @min_length).floor_div(@grid) * @grid
  if first > last { return none }

  // Every beat is on the grid, so the ticks that are off it can't raise the strength.
  StrongTicks { ruler, grid: @grid, first, last, strength: ruler.strongest(first, last) }
}

// Returns the index of the ideal place that's nearest to one of the ticks, and that tick. A tie
// goes to the later tick, and then to the earlier place.
fn StrongTicks.nearest_cut(self, ideals: [i128], total: Int) -> (Size, Tick) {
  var pairs = List<(Size, Tick)>()
  for index, ideal in ideals {
    for tick in @on_either_side(Int(ideal / total)) { pairs.push((index, tick)) }
  }

  pairs.min_by(((index, tick)) => ((i128(tick) * total - ideals[index]).abs(), -tick, index))
    else panic("there's a cut to place, and a tick for it")
}

// Returns the nearest of the ticks up to this place, and the nearest after it, if there are any.
fn StrongTicks.on_either_side(self, place: Int) -> List<Tick> {
  // An earlier cut may have left the place outside the time that its own cut has to be in.
  from = place.clamp(@first, @last) / @grid * @grid
  before = @ruler.latest(@strength, from)
  after = if @strength == :off_beat { Tick.of(from + @grid) } else { @ruler.next(@strength, from) }
  [before, after].filter_map(tick => tick).filter(tick => @first <= tick <= @last)
}
