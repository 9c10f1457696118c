// Checks a finished progression against the rules in NOTES.md, slowly and plainly. It trusts
// `Rule.build`, which has its own tests, but nothing of the search.

import elaborate {
  Chord, Clash, Harmony, Node, NodeId, Note, Options, Outline, Progression, Rule, Span, Tick,
}
import ./counting { Pulse }
import ./lettering { check_text }

type Audit {
  outline: Outline,
  rules: List<Rule>,
  options: Options,
  pulse: Pulse?,
  result: Progression,
}

// The rules need different names.
pub fn audit(outline: Outline, rules: [Rule], options: Options) {
  pulse = outline.meter.map(meter => Pulse.new(meter))
  checks = Audit {
    outline,
    rules,
    options,
    pulse,
    result: elaborate.expand(outline, rules, options),
  }

  checks.check_time()
  checks.check_marks()
  checks.check_tree()
  checks.check_history()
  check_text(checks.result, rules)
  expect elaborate.expand(outline, rules, options).tree.nodes == checks.result.tree.nodes
}

fn Audit.check_time(self) {
  var now = 0
  for timed in @result.chords {
    expect timed.span.start == now and timed.span.end - now >= @options.min_length
    expect not @breaks_meter(timed.span)
    now = timed.span.end
  }

  expect now == @length()
}

fn Audit.length(self) -> Int { @outline.anchors.sum(anchor => anchor.length) }

fn Audit.breaks_meter(self, span: Span) -> Bool {
  pulse = @pulse else return false
  var start = 0
  for anchor in @outline.anchors {
    if span.start == start { return false }
    start += anchor.length
  }

  pulse.holds_across_stronger(span)
}

fn Audit.marks(self) -> List<(Int, Chord)> {
  var marks = List<(Int, Chord)>(), start = 0
  for anchor in @outline.anchors {
    for mark in anchor.marks { marks.push((start + mark, anchor.chord)) }
    start += anchor.length
  }

  marks
}

fn Audit.check_marks(self) {
  for (tick, chord) in @marks() {
    expect @result.chords.filter(timed => timed.span.has(tick)).map(timed => timed.chord) == [chord]
  }
}

fn Audit.clashes(self, chord: Chord, span: Span) -> Bool {
  @outline.melody.notes.any(note => {
    @sounds_during(note, span)
      and @is_accented(note)
      and @outline.melody.clashes.any(row => forbids(row, chord, note.pitch))
  })
}

fn Audit.sounds_during(self, note: Note, span: Span) -> Bool {
  if not @outline.is_loop {
    return min(span.end, note.start + note.length) > max(span.start, note.start)
  }

  // Going round the loop, either the note starts during the span, or it lasts until the span
  // starts.
  note.start < @length()
    and (span.has(note.start) or (span.start - note.start).floor_mod(@length()) < note.length)
}

fn Audit.is_accented(self, note: Note) -> Bool {
  if note.is_accented { return true }
  @pulse is some(pulse)
    and @outline.meter?.accents_melody == true
    and pulse.strength(note.start) >= 2
}

fn forbids(row: Clash, chord: Chord, pitch: Int) -> Bool {
  tones = chord.quality.semitones().map(distance => chord.root + distance)
  match row {
    :above_any_tone(distance) => tones.any(tone => is_above(pitch, tone, distance))
    :above_root(quality, distance) =>
      chord.quality == quality and is_above(pitch, chord.root, distance)
    :outside_chord => not tones.any(tone => is_above(pitch, tone, 0))
  }
}

fn is_above(pitch: i128, tone: i128, distance: i128) -> Bool { (pitch - tone - distance) % 12 == 0 }

fn Audit.check_tree(self) {
  nodes = @result.tree.nodes
  roots = nodes.filter(node => node.cause is none)
  expect roots.map(node => node.harmony.chord) == @outline.anchors.map(anchor => anchor.chord)
  expect roots.size + nodes.sum(node => node.children.size) == nodes.size
  expect nodes.count(node => node.children.is_empty()) == @result.chords.size
  expect @result.tree_text().lines().size == nodes.size

  for id, node in nodes {
    if not node.children.is_empty() { @check_children(id) }
  }

  for timed in @result.chords {
    expect nodes[timed.node].span == timed.span and nodes[timed.node].children.is_empty()
    chain = @result.chain(timed)
    expect roots.has(chain[0]) and chain[chain.size - 1].harmony.chord == timed.chord
    expect chain.size == 1 or not @clashes(timed.chord, timed.span)
    for link in 1..chain.size {
      cause = chain[link].cause else panic("only the first link is an anchor")
      built = @rule_named(cause.rule).build(chain[link - 1].harmony, @outline.scale) else []
      expect built.has(chain[link].harmony)
    }
  }
}

fn Audit.rule_named(self, name: Str) -> Rule {
  @rules.first_where(rule => rule.name == name) else panic("a cause names one of the rules")
}

// The children fill their parent's time, and are just what their rule makes.
fn Audit.check_children(self, id: NodeId) {
  nodes = @result.tree.nodes
  parent = nodes[id]
  children = parent.children.map(child => nodes[child])
  causes = children.filter_map(child => child.cause)
  rule = @rule_named(causes[0].rule)
  target = causes.first_where(cause => cause.role == :prepares)?.source else id

  expect rule.weight > 0 and causes.all(cause => cause.rule == rule.name)
  is_for_next = rule.action == :precede and children[0].is_continuation()
  next_tick = if @outline.is_loop { parent.span.end % @length() } else { parent.span.end }
  expect if is_for_next { nodes[target].span.start == next_tick } else { target == id }
  expect @rewritten(rule, id, Target { node: target, is_next: is_for_next })
    == children.map(child => (child.harmony.chord, child.span))
  for child in children {
    expect (child.is_continuation() and child.harmony == parent.harmony)
      or not @clashes(child.harmony.chord, child.span)
  }
}

// The chord that a rule is applied to: the host itself, or the next, which may be the host again.
type Target { node: NodeId, is_next: Bool }

// What a rule would put in the host's time.
fn Audit.rewritten(self, rule: Rule, host: NodeId, target: Target) -> List<(Chord, Span)>? {
  nodes = @result.tree.nodes
  built = try rule.build(nodes[target.node].harmony, @outline.scale)
  var shares = List.filled_by(built.size, at => (built[at].chord, i128(rule.parts[at].share)))
  if rule.action == :precede {
    kept = (nodes[host].harmony.chord, i128(rule.kept_share))
    if target.is_next { shares.insert(0, kept) } else { shares.push(kept) }
  }

  whole = nodes[host].span
  total = shares.sum(share => share.1)
  ideals = List.filled_by(
    shares.size - 1,
    at => total * whole.start + shares[..at + 1].sum(share => share.1) * whole.length(),
  )
  ends = [whole.start] + (try @cuts(whole, ideals, total)) + [whole.end]
  List.filled_by(shares.size, at => (shares[at].0, Span { start: ends[at], end: ends[at + 1] }))
}

// The ideal places are multiplied by `total`.
fn Audit.cuts(self, whole: Span, ideals: [i128], total: i128) -> List<Tick>? {
  if @pulse is some(pulse) { return pulse.cuts(whole, ideals, total, @options) }

  step = total * @options.grid
  var cuts = List<Tick>()
  for ideal in ideals {
    nearest = ideal / step + if 2 * (ideal % step) >= step { 1 } else { 0 }
    cuts.push(try Tick.of(nearest * @options.grid))
  }

  cuts
}

// The progression partway through: the nodes that had been made, and those that were its chords.
type Stage { nodes: [Node], playing: List<NodeId>, is_loop: Bool }

// Nodes are in the order that they were made, so the tree can be replayed a rule at a time.
fn Audit.check_history(self) {
  (nodes, is_loop) = (@result.tree.nodes[..], @outline.is_loop)
  var made = @outline.anchors.size, playing = List.filled_by(made, id => NodeId(id))
  while made < nodes.size {
    at = playing.find_where(id => nodes[id].children.first() == made)
      else panic("a rule is applied to a chord that's playing")

    children = nodes[playing[at]].children
    @check_step(Stage { nodes: nodes[..made], playing, is_loop }, at, children.map(id => nodes[id]))
    playing.replace_range(at, at + 1, children)
    made += children.size
  }

  expect playing == @result.chords.map(timed => timed.node)
  expect playing.size + @result.shortfall == max(@options.busyness, @outline.anchors.size)

  last = Stage { nodes, playing, is_loop }
  for at in 0..playing.size { expect @divisions(last, at).is_empty() }
}

fn Audit.check_step(self, stage: Stage, at: Size, children: [Node]) {
  host = stage.node_at(at)
  rule = @rule_named(children[0].cause?.rule else panic("a child has a cause"))
  adds_repeat = stage.adds_repeat(at, children.map(child => child.harmony.chord))
  expect rule.action == :precede or stage.may_replace(at, children.map(child => child.harmony))
  if children.last_where(child => child.cause?.role == :prepares) is some(last) {
    node = last.cause?.source else panic("a preparation has a cause")
    target = Target { node, is_next: children[0].is_continuation() }
    expect stage.may_prepare(at, target, last.harmony.chord)
  }

  if children.size == 1 {
    expect not adds_repeat and not is_substitute(stage.nodes, stage.playing[at])
    return
  }

  // The longest chord goes first, but any division that adds no repeat goes before one that does.
  for other in 0..stage.playing.size {
    is_longer = stage.node_at(other).span.length() > host.span.length()
    if not is_longer and not adds_repeat { continue }

    expect @divisions(stage, other)
      .all(chords => stage.adds_repeat(other, chords) and not (is_longer and adds_repeat))
  }
}

// The chords of each division that fits at this position.
fn Audit.divisions(self, stage: Stage, at: Size) -> List<List<Chord>> {
  var found = List<List<Chord>>()
  for rule in @rules {
    var targets: List<Target> = [Target { node: stage.playing[at], is_next: false }]
    if rule.action == :precede and stage.node_after(at) is some(node) {
      targets.push(Target { node, is_next: true })
    }

    found.append(targets.filter_map(target => @division(stage, at, rule, target)))
  }

  found
}

fn Audit.division(self, stage: Stage, at: Size, rule: Rule, target: Target) -> List<Chord>? {
  pieces = try @rewritten(rule, stage.playing[at], target)
  room = @options.busyness - stage.playing.size
  if rule.weight == 0 or not 1 <= pieces.size - 1 <= room { return none }

  harmony = stage.node_at(at).harmony
  built = try rule.build(stage.nodes[target.node].harmony, @outline.scale)
  is_allowed = match rule.action {
    :precede => stage.may_prepare(at, target, built[built.size - 1].chord)
    :replace => stage.may_replace(at, built)
  }

  if not is_allowed { return none }

  for index, (chord, span) in pieces {
    is_kept = match rule.action {
      :precede => index == if target.is_next { 0 } else { built.size }
      :replace => built[index] == harmony
    }

    if span.length() < @options.min_length or @breaks_meter(span) { return none }
    if not is_kept and @clashes(chord, span) { return none }
    if chord != harmony.chord and @marks().any(mark => span.has(mark.0)) { return none }
  }

  pieces.map(piece => piece.0)
}

fn Stage.node_at(self, at: Size) -> read Node { @nodes[@playing[at]] }

fn Stage.node_before(self, at: Size) -> NodeId? {
  if @is_loop and at == 0 { @playing.last() } else { @playing.get(at - 1) }
}

fn Stage.node_after(self, at: Size) -> NodeId? {
  if @is_loop and at == @playing.size - 1 { @playing[0] } else { @playing.get(at + 1) }
}

fn Stage.adds_repeat(self, at: Size, replacements: [Chord]) -> Bool {
  // A loop is written out from this chord, all the way round to where it comes again.
  if @is_loop {
    others = (@playing[at + 1..] + @playing[..at]).map(id => @nodes[id].harmony.chord)
    host = @node_at(at).harmony.chord
    return count_repeats(replacements + others + [replacements[0]])
      > count_repeats([host] + others + [host])
  }

  // Chords that are further away have the same neighbors before and after.
  first = max(at - 2, 0)
  near = @playing[first..min(at + 3, @playing.size)].map(id => @nodes[id].harmony.chord)
  count_repeats(near[..at - first] + replacements + near[at - first + 1..]) > count_repeats(near)
}

fn count_repeats(chords: [Chord]) -> Int {
  var repeats = 0
  for at in 1..chords.size {
    (previous, chord) = (chords[at - 1], chords[at])
    if chord.root == previous.root and previous.pitches().has_all(chord.pitches()) { repeats += 1 }
  }

  repeats
}

// Says whether these replacements would leave every preparation leading to its chord.
fn Stage.may_replace(self, at: Size, built: [Harmony]) -> Bool {
  harmony = @node_at(at).harmony
  if built[0] != harmony and is_prepared(@nodes, @playing[at]) { return false }
  built.size == 1 or built[built.size - 1] == harmony or not is_preparation(@nodes, @playing[at])
}

// Says whether a preparation that ends with this chord may follow the chord that would be before
// it.
fn Stage.may_prepare(self, at: Size, target: Target, last: Chord) -> Bool {
  before = (if target.is_next { @playing[at] } else { @node_before(at) }) else return true
  if not is_leading_dominant(@nodes, before) { return true }

  prepared = @nodes[target.node].harmony.chord
  is_dominant(last) or (is_dominant(prepared) and is_above(last.root, prepared.root, 7))
}

pub fn is_dominant(chord: Chord) -> Bool { ["C7", "C9"].has(Chord { ..chord, root: 0 }.symbol()) }

pub fn is_leading_dominant(nodes: [Node], id: NodeId) -> Bool {
  is_dominant(nodes[id].harmony.chord) and is_preparation(nodes, id)
}

fn is_prepared(nodes: [Node], id: NodeId) -> Bool {
  if nodes.any(node => node.cause?.role == :prepares and node.cause?.source == id) { return true }

  cause = nodes[id].cause else return false
  cause.role == :continues and is_prepared(nodes, cause.source)
}

fn is_preparation(nodes: [Node], id: NodeId) -> Bool {
  cause = nodes[id].cause else return false
  stands_in = cause.role == :continues or is_substitute(nodes, id)
  cause.role == :prepares or (stands_in and is_preparation(nodes, cause.source))
}

fn is_substitute(nodes: [Node], id: NodeId) -> Bool {
  nodes[id].cause is some(cause)
    and cause.role == :replaces
    and nodes[cause.source].children == [id]
}
