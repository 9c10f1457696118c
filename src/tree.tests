import ./chord { Chord }
import ./scale { Scale }

fn in_c(symbol: Str) -> Harmony {
  Harmony { chord: Chord.parse(symbol), key: Scale.parse("C major") }
}

fn made(symbol: Str, span: Span, role: Role, source: NodeId) -> Node {
  Node { span, harmony: in_c(symbol), cause: Cause { rule: "rule", role, source } }
}

test "a chain leads to the anchor that a chord serves, whoever gave up the time" {
  var tree = Tree.new()
  tree.add_anchor(Span { start: 0, end: 4 }, in_c("F"))
  tree.add_anchor(Span { start: 4, end: 8 }, in_c("C"))
  tree.add_children(0, [
    made("F", Span { start: 0, end: 2 }, :continues, source: 0),
    made("G7", Span { start: 2, end: 4 }, :prepares, source: 1),
  ])
  tree.add_children(3, [made("Db7", Span { start: 2, end: 4 }, :replaces, source: 3)])

  expect tree.nodes[0].children == [2, 3]
  expect tree.chain(4).map(node => "{node.harmony.chord}") == ["C", "G7", "Db7"]
  expect tree.chain(2) == [tree.nodes[0]]
}
