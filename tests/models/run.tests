// One call of `expand`, which is what the other models judge.

import elaborate { Options, Outline, Progression, Rule }
import ./meter { Pulse }

pub data Run {
  outline: Outline,
  // These need different names.
  rules: List<Rule>,
  options: Options,
  // The model of the outline's meter.
  pulse: Pulse?,
  result: Progression,
}

pub fn Run.new(outline: Outline, rules: [Rule], options: Options) -> Run {
  pulse = outline.meter.map(meter => Pulse.new(meter))
  Run { outline, rules, options, pulse, result: elaborate.expand(outline, rules, options) }
}

pub fn Run.length(self) -> Int { @outline.anchors.sum(anchor => anchor.length) }

pub fn Run.rule_named(self, name: Str) -> Rule {
  @rules.first_where(rule => rule.name == name) else panic("a cause names one of the rules")
}
