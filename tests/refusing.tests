import elaborate { Anchor, Options }
import ./helpers { anchor, in_c }

fn refusal(second: Anchor) -> Text {
  options = Options { busyness: 2, min_length: 2 }
  _ = elaborate.expand(in_c([anchor("C", 4), second]), [], options) catch e { return "{e}" }
  "accepted"
}

test "a refusal says which anchor is at fault, and why" {
  expect refusal(anchor("G", 1)) == "anchors[1] is shorter than min_length"
  expect refusal(anchor("G", 2, marks: [0, 2])) == "anchors[1] has a mark at or after its own end"
  expect refusal(anchor("G", 1 << 56)) == "anchors[1] ends after the last tick, which is 2^56"
  expect refusal(anchor("G", 2, marks: [0, 1])) == "accepted"
}
