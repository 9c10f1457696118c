// Keeps a progression leading somewhere, by stopping later rules from undoing a preparation. The
// search asks `Duties.allow` before each rewrite, and tells `Duties.record` of each that it makes.

import ./chord { Chord }
import ./pitch { perfect_fifth, transpose }
import ./rewrite { Rewrite }
import ./timeline { Timeline }
import ./tree { Node, Tree }

// What a chord owes to its neighbors.
type Duty {
  // It's a preparation, or stands in for one.
  leads: Bool = false,
  // A preparation leads to it.
  is_awaited: Bool = false,
}

// There's one for each node of the tree, at the index that's the node's id.
pub type Duties { by_node: List<Duty> }

// An anchor starts with no duty.
pub fn Duties.new(anchors: Size) -> Duties { Duties { by_node: List.filled(anchors, Duty {}) } }

// Notes a rewrite whose children have just been added to the tree.
pub fn Duties.record(edit self, rewrite: Rewrite, children: [Node]) {
  // This comes first, since the target may be the host, whose kept piece is then awaited too.
  if rewrite.rule.action == :precede { @by_node[rewrite.target].is_awaited = true }
  @by_node.append(@by_node[rewrite.host].handed_to(children))
}

// A substitute or a kept piece takes over the duty. Any other child leads if it's a preparation.
fn Duty.handed_to(self, children: [Node]) -> List<Duty> {
  children.map(child => {
    if children.size == 1 or child.is_continuation() { return self }
    Duty { leads: child.cause?.role == :prepares }
  })
}

// Says whether the rewrite's children may take the place of the timeline's chord at this index.
pub fn Duties.allow(
  self,
  rewrite: Rewrite,
  children: [Node],
  timeline: Timeline,
  at: Size,
  tree: Tree,
) -> Bool {
  match rewrite.rule.action {
    :replace => @by_node[rewrite.host].allows_replacement(children)
    :precede => {
      // A preparation for the next chord comes after what's kept of this one.
      index = timeline.wrap(if rewrite.is_for_next { at } else { at - 1 }) else return true
      before = timeline.chords[index]
      last = children.last_where(child => child.cause?.role == :prepares)
        else panic("a rule has at least one part")

      target = tree.nodes[rewrite.target].harmony.chord
      @by_node[before.node].allows_after(before.chord, last.harmony.chord, target)
    }
  }
}

// A preparation may be substituted. But it mustn't wander off at its end, and the chord that it
// leads to has to arrive.
fn Duty.allows_replacement(self, children: [Node]) -> Bool {
  if @is_awaited and not children[0].is_continuation() { return false }
  not @leads or children.size == 1 or children[children.size - 1].is_continuation()
}

// Says whether a preparation that goes from `last` to `target` may come directly after a chord with
// this duty. A dominant that leads can only hand its resolution on to another, as in C7 Gm7 C7 F.
fn Duty.allows_after(self, chord: Chord, last: Chord, target: Chord) -> Bool {
  if not @leads or not chord.is_dominant() { return true }
  last.is_dominant()
    or (target.is_dominant() and last.root == transpose(target.root, perfect_fifth))
}
