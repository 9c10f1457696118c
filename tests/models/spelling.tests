// A slow model of how a progression is written. It counts along the letters as a player does, and
// trusts only how the scale spells its own triads and the roots outside it. That has its own tests.

import elaborate { Chord, NodeId, Part, PitchClass, Progression, Rule }

// How a node's root and the tonic of its key are written.
type Names { root: Text, tonic: Text }

type Lettering { progression: Progression, rules: List<Rule>, names: List<Names> = [] }

// Checks that the progression, its explanations, its tree and its chart all write each chord and
// key as the model does. The rules need different names.
pub fn check_text(progression: Progression, rules: [Rule]) {
  var model = Lettering { progression, rules }
  for id in 0..progression.tree.nodes.size { model.names.push(model.names_of(id)) }

  chords = progression.chords
  expect "{progression}"
    == chords.map(timed => "{model.symbol(timed.node)}:{timed.span.length()}").join(" ")
  for timed in chords {
    expect progression.symbol(timed) == model.symbol(timed.node)
    expect progression.explain(timed) == model.explanation(timed.node)
  }

  anchors = progression.tree.nodes.count(node => node.cause is none)
  expect progression.tree_text().lines().map(line => copy line.trim())
    == List.filled_by(anchors, id => model.tree_lines(id)).join([])

  // A chart grows with the number of beats.
  if chords.all(timed => timed.span.end < 1000) and progression.chart() is some(chart) {
    expect chart.replace(",", " ").words().filter(word => word != "|" and word != ".").join(" ")
      == chords.map(timed => model.symbol(timed.node)).join(" ")
  }
}

fn Lettering.names_of(self, id: NodeId) -> Names {
  (node, scale) = (@progression.tree.nodes[id], @progression.scale)
  root = node.harmony.chord.root
  own_triad = scale.degree_of(root).map(degree => scale.chord_on(degree))
  var names = Names {
    root: note_of(scale.symbol_of(own_triad else node.harmony.chord)),
    tonic: note_of("{scale}"),
  }

  cause = node.cause else return names
  source = @names[cause.source]
  if cause.role == :continues { return source }

  if cause.role == :prepares and scale.degree_of(root) is none {
    distance = (root - Chord.parse(source.root).root).floor_mod(12)
    if distance == 7 {
      names.root = name_above(source.root, letters: 4, root) else names.root
    }

    if distance == 2 {
      names.root = name_above(source.root, letters: 1, root) else names.root
    }
  }

  match @part_of(id).key {
    :home => {}
    :same | :parallel(_) => names.tonic = source.tonic
    :of_target | :on_target(_) => names.tonic = source.root
  }

  names
}

// Returns the part of a rule that made this node.
fn Lettering.part_of(self, id: NodeId) -> Part {
  nodes = @progression.tree.nodes[..]
  parent = nodes.first_where(node => node.children.has(id)) else panic("it isn't an anchor")
  rule = @rules.first_where(rule => rule.name == nodes[id].cause?.rule) else panic("it has a rule")
  made =
    parent.children.filter(child => rule.action == :replace or not nodes[child].is_continuation())

  rule.parts[made.find(id) else panic("it isn't a kept piece")]
}

// Returns none if that letter would need a name that's never written.
fn name_above(name: Str, letters: Int, pitch: PitchClass) -> Text? {
  letter = Char('A' + u8((Int(name[0] - 'A') + letters) % 7))
  ["{letter}", "{letter}#", "{letter}b"]
    .filter(written => not ["Cb", "Fb", "E#", "B#"].has(written))
    .first_where(written => Chord.parse(written).root == pitch)
}

// Returns the note that a chord's symbol or a key's name starts with.
pub fn note_of(text: Str) -> Text {
  text.first_bytes(if text.size > 1 and text[1] is '#' | 'b' { 2 } else { 1 })
}

fn respelled(text: Str, note: Str, pitch: PitchClass) -> Text {
  expect Chord.parse(note).root == pitch
  "{note}{text.trim_prefix(note_of(text))}"
}

fn Lettering.symbol(self, id: NodeId) -> Text {
  chord = @progression.tree.nodes[id].harmony.chord
  respelled("{chord}", @names[id].root, chord.root)
}

fn Lettering.label(self, id: NodeId) -> Text {
  (node, home) = (@progression.tree.nodes[id], @progression.scale)
  key = node.harmony.key
  is_home = key.tonic == home.tonic and key.mode == home.mode
  borrowed = if is_home { "" } else { ", in {respelled("{key}", @names[id].tonic, key.tonic)}" }
  "{@symbol(id)} ({node.cause?.rule else "anchor"}{borrowed})"
}

fn Lettering.explanation(self, id: NodeId) -> Text {
  cause = @progression.tree.nodes[id].cause else return @label(id)
  before = @explanation(cause.source)
  if cause.role == :continues { before } else { "{before} > {@label(id)}" }
}

// The lines of this node and of those below it, without their indents.
fn Lettering.tree_lines(self, id: NodeId) -> List<Text> {
  node = @progression.tree.nodes[id]
  var text = if node.is_continuation() { @symbol(id) } else { @label(id) }
  if node.cause is some(cause) and cause.role == :prepares {
    text.add(" before {@symbol(cause.source)}")
  }

  ["{node.span.start}..{node.span.end} {text}"]
    + node.children.flat_map(child => @tree_lines(child))
}
