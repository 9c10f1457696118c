// Replays an expansion, and checks that each step was allowed, that none should have gone before
// it, and that the search didn't stop while a rule still fitted.

import elaborate { Chord, Node, NodeId, Rule }
import ./clashes { clashes }
import ./preparations { is_substitute, may_prepare, may_replace }
import ./repeats { adds_repeat }
import ./rewriting { Target, rewritten }
import ./run { Run }
import ./stage { Stage }
import ./time { breaks_meter, marked_ticks }

// Nodes are in the order that they were made, so the tree can be replayed a rule at a time.
pub fn check_history(run: Run) {
  (nodes, is_loop) = (run.result.tree.nodes[..], run.outline.is_loop)
  var made = run.outline.anchors.size, playing = List.filled_by(made, id => NodeId(id))
  while made < nodes.size {
    at = playing.find_where(id => nodes[id].children.first() == made)
      else panic("a rule is applied to a chord that's playing")

    children = nodes[playing[at]].children
    check_step(
      run,
      Stage { nodes: nodes[..made], playing, is_loop },
      at,
      children.map(id => nodes[id]),
    )
    playing.replace_range(at, at + 1, children)
    made += children.size
  }

  expect playing == run.result.chords.map(timed => timed.node)
  expect playing.size + run.result.shortfall == max(run.options.busyness, run.outline.anchors.size)

  last = Stage { nodes, playing, is_loop }
  for at in 0..playing.size { expect divisions(run, last, at).is_empty() }
}

fn check_step(run: Run, stage: Stage, at: Size, children: [Node]) {
  host = stage.node_at(at)
  rule = run.rule_named(children[0].cause?.rule else panic("a child has a cause"))
  is_repeating = adds_repeat(stage, at, children.map(child => child.harmony.chord))
  expect rule.action == :precede or may_replace(stage, at, children.map(child => child.harmony))
  if children.last_where(child => child.cause?.role == :prepares) is some(last) {
    node = last.cause?.source else panic("a preparation has a cause")
    target = Target { node, is_next: children[0].is_continuation() }
    expect may_prepare(stage, at, target, last.harmony.chord)
  }

  if children.size == 1 {
    expect not is_repeating and not is_substitute(stage.nodes, stage.playing[at])
    return
  }

  // The longest chord goes first, but any division that adds no repeat goes before one that does.
  for other in 0..stage.playing.size {
    is_longer = stage.node_at(other).span.length() > host.span.length()
    if not is_longer and not is_repeating { continue }

    expect divisions(run, stage, other)
      .all(chords => adds_repeat(stage, other, chords) and not (is_longer and is_repeating))
  }
}

// The chords of each division that fits at this index.
fn divisions(run: Run, stage: Stage, at: Size) -> List<List<Chord>> {
  var found = List<List<Chord>>()
  for rule in run.rules {
    var targets: List<Target> = [Target { node: stage.playing[at], is_next: false }]
    if rule.action == :precede and stage.node_after(at) is some(node) {
      targets.push(Target { node, is_next: true })
    }

    found.append(targets.filter_map(target => division(run, stage, at, rule, target)))
  }

  found
}

fn division(run: Run, stage: Stage, at: Size, rule: Rule, target: Target) -> List<Chord>? {
  pieces = try rewritten(run, rule, stage.playing[at], target)
  wanted = run.options.busyness - stage.playing.size
  if rule.weight == 0 or not 1 <= pieces.size - 1 <= wanted { return none }

  harmony = stage.node_at(at).harmony
  built = try rule.build(stage.nodes[target.node].harmony, run.outline.scale)
  is_allowed = match rule.action {
    :precede => may_prepare(stage, at, target, built[built.size - 1].chord)
    :replace => may_replace(stage, at, built)
  }

  if not is_allowed { return none }

  for index, (chord, span) in pieces {
    is_kept = match rule.action {
      :precede => index == if target.is_next { 0 } else { built.size }
      :replace => built[index] == harmony
    }

    if span.length() < run.options.min_length or breaks_meter(run, span) { return none }
    if not is_kept and clashes(run, chord, span) { return none }
    if chord != harmony.chord and marked_ticks(run).any(mark => span.has(mark.0)) { return none }
  }

  pieces.map(piece => piece.0)
}
