// The user's rules, and what each would make of a chord.

import ./part { Harmony, Part, Share }
import ./pitch { Intervals }
import ./scale { Degree, Scale }

pub type Action =
  // The parts come just before the target. They take the start of its time, or the end of the
  // previous chord's.
  | precede
  // The parts take all of the target's time. With just one part, this is a substitution.
  | replace

pub data Rule {
  // This is what explanations call the rule.
  name: Text,
  action: Action,
  parts: List<Part>,
  // For `:precede`, the share that's kept by the chord whose time is taken.
  kept_share: Share = 1,
  // The qualities that a target may have. If there are none, any will do.
  qualities: List<Intervals> = [],
  // The degrees of its own key that a target's root may be on. If there are none, any will do.
  degrees: List<Degree> = [],
  // How often it's chosen, relative to the other rules that fit. 0 turns it off.
  weight: u32 = 1,
} where parts.size > 0

// How many more chords a progression has after this rule. For a substitution, that's 0.
internal fn Rule.chords_added(self) -> Int {
  match @action {
    :precede => @parts.size
    :replace => @parts.size - 1
  }
}

// The rule's limits on qualities and degrees let it be applied to this chord.
pub spec fn Rule.applies_to(self, target: Harmony) -> Bool {
  (@qualities.size == 0 or @qualities.has(target.chord.quality))
    and (@degrees.size == 0
      or (target.key.degree_of(target.chord.root) is some(degree) and @degrees.has(degree)))
}

// The rule applies to the target, and one of its parts builds this chord from it.
pub spec fn Rule.makes(self, made: Harmony, target: Harmony, home: Scale) -> Bool {
  opaque

  @applies_to(target) and any recipe in @parts { recipe.build(target, home) == made }
}

// Returns a chord for each part, or none if the rule doesn't apply to this target.
pub fn Rule.build(self, target: Harmony, home: Scale) -> List<Harmony>? {
  claim (result is not none)
    == (@applies_to(target) and every recipe in @parts { recipe.build(target, home) is not none })
  claim if result is some(chords) { chords.size == @parts.size }
  claim if result is some(chords) {
    every made in chords { @makes(made, target, home) }
  }

  if not @accepts(target) { return none }

  var built = List<Harmony>()
  for recipe in @parts { built.push(try recipe.build(target, home)) }
  built
}

fn Rule.accepts(self, target: Harmony) -> Bool {
  if not @qualities.is_empty() and not @qualities.has(target.chord.quality) { return false }
  if @degrees.is_empty() { return true }
  target.key.degree_of(target.chord.root) is some(degree) and @degrees.has(degree)
}
