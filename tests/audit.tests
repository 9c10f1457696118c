// Checks an expansion against README.md and NOTES.md, by each of the slow models in models/. Those
// trust `Rule.build` and the scales, which have their own tests, but nothing of the search. Keep
// them apart from the code that they check, or one slip could change both.

import elaborate { Options, Outline, Rule }
import ./models/history { check_history }
import ./models/run { Run }
import ./models/spelling { check_text }
import ./models/time { check_marks, check_time }
import ./models/tree { check_tree }

// The rules need different names.
pub fn audit(outline: Outline, rules: [Rule], options: Options) {
  run = Run.new(outline, rules, options)
  check_time(run)
  check_marks(run)
  check_tree(run)
  check_history(run)
  check_text(run.result, rules)
  expect elaborate.expand(outline, rules, options).tree.nodes == run.result.tree.nodes
}
