import elaborate { Options, Rule }
import ../presets { dominant, fifth_above, plagal, related_two }
import ./helpers { anchor, as_loop, in_c, options_for, outcomes }

test "pop doesn't put Em between E7 and Am" {
  options = Options { busyness: 4, min_length: 2, seed: 9 }
  progression = elaborate.expand(in_c([anchor("C", 8), anchor("Am", 4)]), presets.pop, options)
  expect progression.shortfall == 0 and "{progression}" != "C:4 E7:2 Em:2 Am:4"
}

test "another preparation may come before a dominant, but not between it and its chord" {
  rules = [dominant, fifth_above].map(rule => Rule { ..rule, degrees: [6] })
  expect outcomes(in_c([anchor("C", 4), anchor("Am", 1)]), rules, options_for(4))
    == ["C:2 E7:1 E7:1 Am:1", "C:2 Em:1 E7:1 Am:1"]
}

test "a dominant at the end of a loop resolves to its start" {
  expect outcomes(
    as_loop(in_c([anchor("C", 8)])),
    [dominant, plagal],
    options_for(3, min_length: 2),
  ) == ["C:2 C7:2 F:4", "C:2 D7:2 G7:4", "C:4 C7:2 F:2", "C:4 D7:2 G7:2", "C:4 F:2 G7:2"]
}

test "an anchor doesn't lead, even if it's a dominant" {
  expect outcomes(in_c([anchor("G7", 4), anchor("C", 1)]), [plagal], options_for(3))
    == ["G7:2 F:2 C:1"]
}

test "a dominant may go to the next one by way of the chord a fifth above that" {
  expect outcomes(in_c([anchor("C", 8), anchor("F", 1)]), [dominant, related_two], options_for(5))
    .has("C:2 G7:2 Gm7:2 C7:2 F:1")
}

test "only the chord directly after a dominant is guarded" {
  options = options_for(6, seed: 167)
  progression = elaborate.expand(in_c([anchor("C", 16), anchor("C", 1)]), presets.pop, options)
  expect "{progression}" == "C:4 D7:4 Dm:4 F:2 G7:2 C:1"
}
