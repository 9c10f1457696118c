import elaborate { Anchor, Options, Outline, Progression, Rule, Scale, Tick }
import random
import ../presets
import ./helpers { in_c, options_for, tally }

// Only the first anchor is long enough to divide, so this asks for just one rule to be applied.
const divide_once: Options = options_for(3)

fn rule_applied(progression: Progression) -> Text {
  progression.tree.nodes[2].cause?.rule else panic("a rule made it")
}

// A rule that would repeat a chord is a last resort, so it isn't in the draw.
fn fits(outline: Outline, rule: Rule) -> Bool {
  [a, b, c] = elaborate.expand(outline, [rule], divide_once).chords else return false
  [(a.chord, b.chord), (b.chord, c.chord)].all(
    ((before, chord)) => chord.root != before.root or not before.pitches().has_all(chord.pitches())
  )
}

test "of the rules that fit, each is chosen in proportion to its weight" {
  var rng = random.new(each(0..20))
  marks: List<Tick> = each([], [0], [7])
  scale = Scale.parse("C major")
  degrees = rng.sample([1, 2, 3, 4, 5, 6], 2)
  outline = in_c([
    Anchor { chord: scale.chord_on(degrees[0]), length: 8, marks },
    Anchor { chord: scale.chord_on(degrees[1]), length: 1 },
  ])

  rules = rng.sample(presets.pop + [presets.rising_fourth], 7)
    .map(rule => Rule { ..rule, weight: u32(rng.below(4)) })
  total = rules.filter(rule => fits(outline, rule)).sum(rule => Int(rule.weight))
  if total == 0 { return }

  results = tally(outline, rules, divide_once, rule_applied)
  for rule in rules {
    expected = if fits(outline, rule) { 1000 * Int(rule.weight) / total } else { 0 }

    // That's nearly four standard deviations.
    expect (results.times(rule.name) - expected).abs() <= 60
  }
}
