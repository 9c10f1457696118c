// Divides a chord's time among its replacements.

import ./part { Share }
import ./span { Length, Span, Tick }

// Returns a span for each share. Each cut between them moves to the nearest multiple of `grid`, or
// the later of two, so that three beats are halved as two and one. Returns none if that would leave
// a share with no time.
pub fn divide(span: Span, shares: [Share], grid: Length) -> List<Span>? {
  total = shares.sum(share => Int(share))
  var spans = List<Span>(), start = span.start, shares_so_far = 0
  for share in shares {
    shares_so_far += share
    end = if shares_so_far == total { span.end } else { cut(span, shares_so_far, total, grid) }
    if end <= start or end > span.end { return none }

    spans.push(Span { start, end: Tick(end) })
    start = Tick(end)
  }

  spans
}

// Returns the multiple of `grid` that's nearest to `shares / total` of the way through the span.
fn cut(span: Span, shares: Int, total: Int, grid: Length) -> Int {
  // Both are multiplied by the total, so that nothing is rounded twice.
  ideal = i128(span.start) * total + i128(span.length()) * shares
  step = i128(grid) * total
  Int((ideal + step / 2) / step) * grid
}
