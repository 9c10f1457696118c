// A slow model of the chords and spans that a rule makes. It trusts `Rule.build`, which has its own
// tests.

import elaborate { Chord, NodeId, Rule, Span, Tick }
import ./run { Run }

// The chord that a rule is applied to: the host itself, or the next, which may be the host again.
pub data Target { node: NodeId, is_next: Bool }

// What a rule would put in the host's time.
pub fn rewritten(run: Run, rule: Rule, host: NodeId, target: Target) -> List<(Chord, Span)>? {
  nodes = run.result.tree.nodes
  built = try rule.build(nodes[target.node].harmony, run.outline.scale)
  var shares = List.filled_by(built.size, at => (built[at].chord, i128(rule.parts[at].share)))
  if rule.action == :precede {
    kept = (nodes[host].harmony.chord, i128(rule.kept_share))
    if target.is_next { shares.insert(0, kept) } else { shares.push(kept) }
  }

  whole = nodes[host].span
  total = shares.sum(share => share.1)
  ideals = List.filled_by(
    shares.size - 1,
    at => total * whole.start + shares[..at + 1].sum(share => share.1) * whole.length(),
  )
  ends = [whole.start] + (try cuts(run, whole, ideals, total)) + [whole.end]
  List.filled_by(shares.size, at => (shares[at].0, Span { start: ends[at], end: ends[at + 1] }))
}

// The ideal places are multiplied by `total`.
fn cuts(run: Run, whole: Span, ideals: [i128], total: i128) -> List<Tick>? {
  if run.pulse is some(pulse) { return pulse.cuts(whole, ideals, total, run.options) }

  step = total * run.options.grid
  var cuts = List<Tick>()
  for ideal in ideals {
    nearest = ideal / step + if 2 * (ideal % step) >= step { 1 } else { 0 }
    cuts.push(try Tick.of(nearest * run.options.grid))
  }

  cuts
}
