// Chooses which chord to elaborate next, and by which rule. The timeline has the last word.

import random
import ./duty { Duties }
import ./explanation {
  belongs_under, brings_in_no_clash, has_leaf, has_true_causes, has_true_parents, is_made_by,
  plays_every_leaf, shares_out_time, starts_with_anchors, time_stays_shared_out,
}
import ./options { Options }
import ./outline { Outline, OutlineError, check_meter }
import ./part { Harmony }
import ./progression { Progression }
import ./repeats { adds_repeat }
import ./rewrite { Rewrite, rewrites_of }
import ./rhythm { Rhythm }
import ./rule { Rule }
import ./scale { Scale }
import ./spelling { Notation }
import ./timeline { TimedChord, Timeline, follows_meter, respects, tiles }
import ./tree { Node, NodeId, Tree }
import ./turns { Turn, Turns }

type Search {
  rules: [Rule],
  options: Options,
  timeline: Timeline,
  rng: random.Rng,
  tree: Tree,
  duties: Duties,
  turns: Turns,
}
  // The timeline's chords are the tree's leaves, one for one.
  claim every timed in @timeline.chords { has_leaf(timed, @tree.nodes) }
  claim plays_every_leaf(@timeline.chords, @tree.nodes)
  claim every at, timed in @timeline.chords {
    every earlier in 0..at { @timeline.chords[earlier].node != timed.node }
  }
  // What `expand` promises of the tree is true after each rule.
  claim starts_with_anchors(@tree.nodes, @timeline.outline)
  claim has_true_causes(@tree.nodes, @timeline.outline, @rules)
  claim has_true_parents(@tree.nodes, @timeline.outline)
  claim shares_out_time(@tree.nodes)
  claim brings_in_no_clash(@tree.nodes, @timeline.outline)

pub fn run(outline: Outline, rules: [Rule], options: Options) -> Progression fails OutlineError {
  claim succeeds
    == (outline.is_playable(options.min_length) and outline.has_playable_meter(options.grid))
  claim if succeeds { tiles(result.chords, 0, outline.length()) }
  claim if succeeds {
    every timed in result.chords {
      timed.span.length() >= options.min_length
        and respects(timed, outline)
        and follows_meter(timed, outline)
    }
  }

  claim if succeeds {
    result.chords.size + result.shortfall == max(options.busyness, outline.anchors.size)
  }

  claim if succeeds {
    every timed in result.chords { has_leaf(timed, result.tree.nodes) }
  }

  claim if succeeds { plays_every_leaf(result.chords, result.tree.nodes) }
  claim if succeeds { starts_with_anchors(result.tree.nodes, outline) }
  claim if succeeds { has_true_causes(result.tree.nodes, outline, rules) }
  claim if succeeds {
    has_true_parents(result.tree.nodes, outline) and shares_out_time(result.tree.nodes)
  }

  claim if succeeds { brings_in_no_clash(result.tree.nodes, outline) }

  check_meter(outline, options.grid)
  timeline = Timeline.new(outline, options.min_length)
  tree = plant_anchors(timeline.chords, outline.scale)
  duties = Duties.new(tree.nodes.size)
  (rng, turns) = (random.new(options.seed), Turns.new(options.seed))
  var search = Search { rules, options, timeline, rng, tree, duties, turns }
  search.settle(0, outline.anchors.size)
  search.divide_until_busy()

  shortfall = Size(max(options.busyness - search.timeline.chords.size, 0))
  Progression {
    scale: outline.scale,
    chords: search.timeline.chords,
    tree: search.tree,
    shortfall,
    ruler: search.timeline.ruler,
  }
}

fn plant_anchors(anchors: [TimedChord], key: Scale) -> Tree {
  claim result.nodes == anchors.map(timed => {
    harmony = Harmony { chord: timed.chord, key }
    Node { span: timed.span, harmony, notation: Notation.of_anchor(harmony) }
  })

  var tree = Tree.new()
  for timed in anchors {
    tree.add_anchor(timed.span, Harmony { chord: timed.chord, key })
  }

  tree
}

fn Search.divide_until_busy(edit self) {
  claim min((old self).chords_wanted(), 0) <= @chords_wanted() <= (old self).chords_wanted()

  while @chords_wanted() > 0 {
    decreases (@chords_wanted(), @turns.size())

    turn = @turns.pop() else return
    if @tree.nodes[turn.node].children.is_empty() { @divide(turn) }
  }
}

// How many more chords the busyness asks for. It's negative if the anchors alone are too many.
fn Search.chords_wanted(self) -> Int { @options.busyness - @timeline.chords.size }

// Returns the index of a leaf's chord in the timeline. Each `at` in this file is such an index.
fn Search.index_of(self, leaf: NodeId) -> Size {
  start = @tree.nodes[leaf].span.start
  @timeline.chords.partition_point(timed => timed.span.start < start)
}

fn Search.node_after(self, at: Size) -> NodeId? {
  @timeline.chords[try @timeline.wrap(at + 1)].node
}

fn Search.divide(edit self, turn: Turn) {
  claim 0 <= @chords_wanted() < (old self).chords_wanted()
    or (@chords_wanted() == (old self).chords_wanted() and @turns.size() == old @turns.size())

  at = @index_of(turn.node)
  rules = @rules_adding(fewest: 1, most: @chords_wanted())
  if @apply_one(at, rules, turn.may_repeat) is some(made) { @settle(at, at + made) }
}

// A substitution adds no chord, so busyness can't say when to stop. Each chord gets one chance.
fn Search.offer_substitution(edit self, at: Size) {
  claim @chords_wanted() == (old self).chords_wanted()

  if @rng.below(100) >= @options.substitution_percent { return }

  _ = @apply_one(at, @rules_adding(fewest: 0, most: 0), may_repeat: false)
}

// Finishes the new chords at the indexes `first..end`, and queues them to be divided.
fn Search.settle(edit self, first: Size, end: Size) {
  claim @chords_wanted() == (old self).chords_wanted()

  for at in first..end { @offer_substitution(at) }

  // The chords on either side get another turn too, since what fits depends on a neighbor.
  for near in first - 1..end + 1 {
    if @timeline.wrap(near) is some(at) { @turns.add(@timeline.chords[at]) }
  }
}

// Returns the indexes of the rules that add this many chords.
fn Search.rules_adding(self, fewest: Int, most: Int) -> List<Size> {
  claim every index in result {
    index < @rules.size and fewest <= @rules[index].chords_added() <= most
  }

  var found = List<Size>()
  for index, rule in @rules {
    if fewest <= rule.chords_added() <= most { found.push(index) }
  }

  found
}

// Draws rules by weight until one fits, and returns how many chords it made.
fn Search.apply_one(edit self, at: Size, take untried: List<Size>, may_repeat: Bool) -> Size? {
  claim @chords_wanted() == (old self).chords_wanted() - ((result else 1) - 1)
  claim if result is some(made) {
    any index in old untried { made == @rules[index].chords_added() + 1 }
  }

  var weights = untried.map(index => F64(@rules[index].weight))
  while @rng.weighted(weights) is some(drawn) {
    decreases weights.size
    invariant every left in untried { (old untried).has(left) }

    _ = weights.swap_remove(drawn)
    rule = @rules[untried.swap_remove(drawn)]
    var rewrites = rewrites_of(rule, @timeline.chords[at].node, @node_after(at))
    @rng.shuffle(edit rewrites)
    for rewrite in rewrites {
      if @apply(at, rewrite, may_repeat) { return Size(rule.chords_added() + 1) }
    }
  }

  none
}

// Returns false, and changes nothing, if the rewrite doesn't fit.
fn Search.apply(edit self, at: Size, rewrite: Rewrite, may_repeat: Bool) -> Bool {
  proved require at < @timeline.chords.size and @rules.has(rewrite.rule)
  proved require rewrite.is_at(@timeline.chords[at].node, @node_after(at))
  claim @chords_wanted()
    == (old self).chords_wanted() - if result { rewrite.rule.chords_added() } else { 0 }
  claim result or @timeline.chords == old @timeline.chords

  rhythm = Rhythm { grid: @options.grid, min_length: @options.min_length, ruler: @timeline.ruler }
  children = rewrite.children(@tree, @timeline.outline.scale, rhythm) else return false
  if not may_repeat and adds_repeat(@timeline, at, children) { return false }
  if not @duties.allow(rewrite, children, @timeline, at, @tree) { return false }
  if not @graft(at, children) { return false }

  @duties.record(rewrite, children)
  true
}

// Puts the children in place of the chord at this index, if the timeline allows it.
fn Search.graft(edit self, at: Size, children: [Node]) -> Bool {
  proved require at < @timeline.chords.size
  proved require every child in children {
    belongs_under(child, @timeline.chords[at].node, @tree.nodes, @timeline.outline)
  }

  proved require every child in children {
    child.children.size == 0 and any rule in @rules {
      is_made_by(child, rule, @tree.nodes, @timeline.outline.scale)
    }
  }

  claim @chords_wanted() == (old self).chords_wanted() - if result { children.size - 1 } else { 0 }

  (host, first) = (@timeline.chords[at].node, @tree.nodes.size)
  if not @timeline.replace(at, children, first) { return false }

  // Each new leaf is played.
  prove every id in first..first + children.size {
    any timed in @timeline.chords { timed.node == id }
  } by {
    prove @timeline.chords[at + id - first].node == id
  }

  // So is every old one but the host.
  prove every id, node in @tree.nodes {
    if node.children.size == 0 and id != host {
      any timed in @timeline.chords { timed.node == id }
    }
  }

  spec before = @tree.nodes
  @tree.add_children(host, children)
  proof time_stays_shared_out(before, @tree.nodes, host)
  true
}
