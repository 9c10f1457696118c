// What an expansion returns, and how it reads as text.

import ./ruler { Position, Ruler }
import ./scale { Scale }
import ./span { Tick }
import ./timeline { TimedChord }
import ./tree { Node, NodeId, Tree }

pub data Progression {
  scale: Scale,
  // The chords to play, in order.
  chords: List<TimedChord>,
  tree: Tree,
  // How many chords it's short of the busyness, because no rule fitted any more.
  shortfall: Size,
  // The outline's meter, in the form that `position` and `chart` work from. Call those instead. All
  // that a caller can read of it is its `meter`.
  ruler: Ruler? = none,
}

// Writes each chord with its length, as in "C:4 G7:2 C:2".
pub Progression is Shown {
  fn text(self) -> Text {
    @chords.map(timed => "{@symbol(timed)}:{timed.span.length()}").join(" ")
  }
}

// Returns one of this progression's chords as its text, its chart and its explanations write it.
pub fn Progression.symbol(self, timed: TimedChord) -> Text { symbol_of(@tree.nodes[timed.node]) }

// Returns where a chord starts, or none if the outline had no meter.
pub fn Progression.position(self, timed: TimedChord) -> Position? {
  @ruler?.position(timed.span.start)
}

// Writes a cell for each beat, as in "| C . . . | F . G7 . |". Returns none if the outline had no
// meter.
pub fn Progression.chart(self) -> Text? {
  ruler = try @ruler
  end = @chords.last()?.span.end else return ""

  var chart = "", tick: Tick = 0, unwritten = @chords[..]
  while tick < end {
    decreases end - tick

    if tick == 0 or ruler.position(tick).beat == 1 { chart.add("| ") }
    tick = ruler.next(:beat, tick) else end
    starting = unwritten.partition_point(timed => timed.span.start < tick)
    chart.add("{@cell(unwritten[..starting])} ")
    unwritten = unwritten[starting..]
  }

  chart + "|"
}

fn Progression.cell(self, chords: [TimedChord]) -> Text {
  if chords.is_empty() { return "." }
  chords.map(timed => @symbol(timed)).join(",")
}

// Returns the anchor behind one of this progression's chords, and then each chord that a rule made
// from the one before it. The last is the chord itself.
pub fn Progression.chain(self, timed: TimedChord) -> List<Node> { @tree.chain(timed.node) }

// Writes the chain as a line, such as "C (anchor) > G7 (dominant) > Db7 (tritone substitute)".
pub fn Progression.explain(self, timed: TimedChord) -> Text {
  @chain(timed).map(node => @label(node)).join(" > ")
}

// Writes a line for each node, indented below the node whose time it shares.
pub fn Progression.tree_text(self) -> Text {
  var pending = List<(NodeId, Int)>(), lines = List<Text>()
  for id, node in reverse @tree.nodes {
    if node.cause is none { pending.push((id, 0)) }
  }

  for _ in @tree.nodes {
    (id, depth) = pending.pop() else panic("every node descends from an anchor")
    node = @tree.nodes[id]
    lines.push("{"  ".repeat(depth)}{node.span.start}..{node.span.end} {@tree_label(node)}")
    for child in reverse node.children { pending.push((child, depth + 1)) }
  }

  lines.join("\n")
}

fn Progression.tree_label(self, node: Node) -> Text {
  cause = node.cause else return @label(node)
  match cause.role {
    :continues => symbol_of(node)
    :prepares => "{@label(node)} before {symbol_of(@tree.nodes[cause.source])}"
    :replaces => @label(node)
  }
}

fn Progression.label(self, node: Node) -> Text {
  key = node.harmony.key
  borrowed = if key == @scale { "" } else { ", in {key.name(node.notation.tonic)}" }
  "{symbol_of(node)} ({node.cause?.rule else "anchor"}{borrowed})"
}

fn symbol_of(node: Node) -> Text { node.harmony.chord.symbol(node.notation.root) }
