// Audits outlines, meters and rules that are drawn at random. generators.tests draws the likely
// ones, and a test with parameters gets any that their types allow.

import elaborate {
  Harmony, Melody, Meter, Note, Options, Outline, Part, Progression, Rule, Chord, Scale, Share,
  Spelling, TimedChord,
}
import random
import ../modes
import ../presets
import ./audit { audit }
import ./generators {
  draw_dominant_rules, draw_intervals, draw_meter, draw_options, draw_outline, draw_rules,
}
import ./helpers { anchor, in_c, in_meter }
import ./models/preparations { is_dominant, is_leading_dominant }
import ./models/spelling { note_of }

// Audits the outline with and without a meter, both as a loop and not.
fn audit_each_form(edit rng: random.Rng, outline: Outline, rules: [Rule], seed: Int) {
  options = draw_options(edit rng, seed)
  meter = draw_meter(edit rng, options.grid)
  is_loop = each(false, true)
  audit(Outline { ..outline, is_loop }, rules, options)
  audit(Outline { ..outline, is_loop, meter }, rules, options)
}

test "likely outlines keep every rule" {
  seed = each(0..400)
  var rng = random.new(seed)
  outline = draw_outline(edit rng)
  rules = rng.sample(presets.diatonic + presets.jazz + [presets.from_minor], rng.between(1, 12))
  audit_each_form(edit rng, outline, rules, seed)
}

test "a user's own rules and scales keep every rule, under a melody" {
  seed = each(0..400)
  var rng = random.new(seed)
  var outline = draw_outline(edit rng)
  if rng.chance(0.3) { outline.scale.mode = draw_intervals(edit rng) }

  rules = draw_rules(edit rng)
  audit_each_form(edit rng, outline, rules, seed)
}

test "a scale's name changes only the text" {
  seed = each(0..300)
  var rng = random.new(seed)
  outline = draw_outline(edit rng)
  rules = draw_rules(edit rng) + [presets.dominant, presets.two_five, presets.from_minor]
  options = draw_options(edit rng, seed)
  tonics = [["C#", "Db"], ["D#", "Eb"], ["F#", "Gb"], ["G#", "Ab"], ["A#", "Bb"]][rng.below(5)]
  mode = ["major", "minor"][rng.below(2)]

  heard = tonics.map(tonic => {
    named = Outline { ..outline, scale: Scale.parse("{tonic} {mode}") }
    audit(named, rules, options)
    elaborate.expand(named, rules, options).tree.nodes.map(node => {
      Harmony { chord, key } = node.harmony
      (node.span, node.cause, chord, key.tonic, key.mode, key == named.scale)
    })
  })

  expect heard[0] == heard[1]
}

// Besides the audit, this reads the chords as a player would, with no idea of the right names.
test "no note of a scale has two names, whatever the scale, the anchors and the rules" {
  seed = each(0..400)
  var rng = random.new(seed)
  var outline = draw_outline(edit rng)
  named = [modes.dorian, modes.lydian, modes.locrian, modes.harmonic_minor, modes.melodic_minor]
  outline.scale.mode = if rng.chance(0.5) { named[rng.below(5)] } else { draw_intervals(edit rng) }
  outline.scale.spelling = if rng.chance(0.5) { Spelling.all[rng.below(2)] } else { none }
  for edit given in outline.anchors {
    if rng.chance(0.3) { given.chord.quality = draw_intervals(edit rng) }
  }

  rules = draw_rules(edit rng) + presets.jazz + [presets.from_minor]
  options = draw_options(edit rng, seed)
  audit(outline, rules, options)

  var names = Map.of_pairs([(outline.scale.tonic, note_of("{outline.scale}"))])
  for word in "{elaborate.expand(outline, rules, options)}".words() {
    name = note_of(word)
    root = Chord.parse(name).root
    if outline.scale.degree_of(root) is not none { expect names.get_or_insert(root, name) == name }
  }
}

test "rules that are full of dominants, and of chords like them, keep every rule" {
  seed = each(0..300)
  var rng = random.new(seed)
  outline = draw_outline(edit rng)
  rules = draw_dominant_rules(edit rng)
  audit_each_form(edit rng, outline, rules, seed)
}

// This listens to the finished progression, where the audit judges each step on the way there.
test "a dominant goes to its chord, to another dominant, or to one that prepares a dominant" {
  seed = each(0..200)
  var rng = random.new(seed)
  outline = Outline { ..draw_outline(edit rng), is_loop: each(false, true) }
  rules = (presets.pop + [presets.related_two]).filter(rule => rule.action == :precede)
  progression = elaborate.expand(outline, rules, draw_options(edit rng, seed))

  for at, timed in progression.chords {
    if not is_leading_dominant(progression.tree.nodes, timed.node) { continue }

    next = progression.chords[(at + 1) % progression.chords.size]
    expect next.chord == prepared_by(progression, timed)
      or is_dominant(next.chord)
      or (prepared_by(progression, next) is some(further) and is_dominant(further))
  }
}

fn prepared_by(progression: Progression, timed: TimedChord) -> Chord? {
  chain = progression.chain(timed)
  chain.get(chain.size - 2)?.harmony.chord
}

// The busyness is small only because time and memory grow with it.
test "any outline is refused, or keeps every rule" (
  outline: Outline,
  options: Options,
  busyness: u8,
) {
  is_playable = outline.anchors.sum(anchor => i128(anchor.length)) <= 1 << 56
    and outline.anchors.all(anchor => anchor.length >= options.min_length)
    and outline.anchors.all(anchor => anchor.marks.all(mark => mark < anchor.length))

  // Each outline is tried without its meter too, since many meters are refused.
  if outline.meter is some(meter) {
    check_outline(outline, options, busyness, is_playable and fits_grid(meter, options.grid))
  }

  check_outline(Outline { ..outline, meter: none }, options, busyness, is_playable)
}

fn fits_grid(meter: Meter, grid: Int) -> Bool {
  first = meter.sections[0]
  bar_length = first.groups.sum(beats => i128(beats)).checked_mul(first.beat)
  meter.sections.all(section => section.beat % grid == 0)
    and meter.pickup % grid == 0
    and meter.pickup < (bar_length else i128.max_value())
}

fn check_outline(outline: Outline, options: Options, busyness: u8, is_playable: Bool) {
  if is_playable {
    audit(outline, presets.pop, Options { ..options, busyness })
  } else {
    expect elaborate.expand(outline, presets.pop, options) fails _
  }
}

test "any rules keep every rule, even over the longest outline" (rules: List<Rule>, seed: Int) {
  named = List.filled_by(rules.size, index => Rule { ..rules[index], name: "rule {index}" })
  length = each(24, 1 << 55)
  outline = in_c([anchor("Am", length, marks: []), anchor("G7", length)])
  audit(Outline { ..outline, is_loop: each(false, true) }, named, Options {
    busyness: 12,
    min_length: 1,
    seed,
  })
}

test "any meter keeps every rule, even over the longest outline" (meter: Meter, seed: Int) {
  length = each(24, 1 << 55)
  outline = in_meter(meter, [anchor("Am", length, marks: []), anchor("G7", length)])
  options = Options { busyness: 12, min_length: 1, seed }
  check_outline(outline, options, busyness: 12, is_playable: fits_grid(meter, grid: 1))
}

test "a rule of many parts keeps every rule, in a meter" {
  seed = each(0..200)
  var rng = random.new(seed)
  parts = List.filled_by(rng.between(3, 9), _ => Part { share: Share(rng.between(1, 9)) })
  anchors = List.filled_by(3, _ => anchor("C", rng.between(3, 100)))
  rule = Rule { name: "many", action: :replace, parts }
  audit_each_form(edit rng, in_c(anchors), [rule], seed)
}

// Each division here is a repeat, so the audit checks every other chord at every step.
test "a long anchor that can only be repeated keeps every rule" {
  melody = Melody {
    notes: [Note { pitch: 0, start: 0, length: 1 << 55, is_accented: true }],
    clashes: [:outside_chord, :above_any_tone(0)],
  }

  outline = Outline { ..in_c([anchor("C9", 1 << 55)]), melody }
  audit(outline, presets.pop, Options { busyness: 255, min_length: 1 })
}

test "an endless busyness stops when the time runs out" {
  outline = in_c([anchor("C", 32), anchor("G", 32)])
  audit(outline, presets.pop, Options { busyness: 1 << 56, min_length: 1 })
}
