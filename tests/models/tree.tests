// Checks that the finished tree, and each chord's chain, tell the truth about the progression.

import elaborate { NodeId }
import ./clashes { clashes }
import ./rewriting { Target, rewritten }
import ./run { Run }

pub fn check_tree(run: Run) {
  nodes = run.result.tree.nodes
  roots = nodes.filter(node => node.cause is none)
  expect roots.map(node => node.harmony.chord) == run.outline.anchors.map(anchor => anchor.chord)
  expect roots.size + nodes.sum(node => node.children.size) == nodes.size
  expect nodes.count(node => node.children.is_empty()) == run.result.chords.size
  expect run.result.tree_text().lines().size == nodes.size

  for id, node in nodes {
    if not node.children.is_empty() { check_children(run, id) }
  }

  for timed in run.result.chords {
    expect nodes[timed.node].span == timed.span and nodes[timed.node].children.is_empty()
    chain = run.result.chain(timed)
    expect roots.has(chain[0]) and chain[chain.size - 1].harmony.chord == timed.chord
    expect chain.size == 1 or not clashes(run, timed.chord, timed.span)
    for link in 1..chain.size {
      cause = chain[link].cause else panic("only the first link is an anchor")
      built = run.rule_named(cause.rule).build(chain[link - 1].harmony, run.outline.scale) else []
      expect built.has(chain[link].harmony)
    }
  }
}

// The children fill their parent's time, and are just what their rule makes.
fn check_children(run: Run, id: NodeId) {
  nodes = run.result.tree.nodes
  parent = nodes[id]
  children = parent.children.map(child => nodes[child])
  causes = children.filter_map(child => child.cause)
  rule = run.rule_named(causes[0].rule)
  target = causes.first_where(cause => cause.role == :prepares)?.source else id

  expect rule.weight > 0 and causes.all(cause => cause.rule == rule.name)
  is_for_next = rule.action == :precede and children[0].is_continuation()
  next_tick = if run.outline.is_loop { parent.span.end % run.length() } else { parent.span.end }
  expect if is_for_next { nodes[target].span.start == next_tick } else { target == id }
  expect rewritten(run, rule, id, Target { node: target, is_next: is_for_next })
    == children.map(child => (child.harmony.chord, child.span))
  for child in children {
    expect (child.is_continuation() and child.harmony == parent.harmony)
      or not clashes(run, child.harmony.chord, child.span)
  }
}
