# Reviews
## 2027-01-08, at 068f4e6
**No bug was found.**

### What was tried
All of it went through a separate program that imports the package.
- 30,000 random outlines, with their own rules, scales, melodies, meters and loops. A new model, written in Python, replayed each a rule at a time. It agreed on every chord, key, cut, clash, repeat, shortfall, position and chart.
- 40,000 outlines with extreme lengths, grids, meters, shares, weights and pitches. None panicked, or took over 2 ms.
- The same loop, started from each of its three anchors, with no substitutions and 20,000 seeds. Each start gave the same progressions, with the same odds.
- An hour of music in 40 forms, such as one long anchor, 1,800 sections, fine ticks and a loop. Each took under half a second. Ten hours took 9 s, and 400 rules that never fit took 58 ms for 32 bars.
- The README's examples, the demo, and odd names of chords and scales.

### For the owner to decide
These look deliberate, but could surprise a user. Unless it says otherwise, the scale is C major, the minimum is 1 and the rest is the default.
1. **Should a symbol's spelling follow its neighbors, and the name that the user gave?** The pitches are right in all three of these.
   - C for 8 and C for 4, with `jazz`, a busyness of 4 and seed 22, give `C:2 G#m7:2 Db7:4 C:4`. A player would expect Abm7 before Db7.
   - In Db major, a Db7 before Gb is explained as `Gb (anchor) > Db7 (dominant, in F# major)`.
   - An outline in "Gb major" with the anchors Gb and Db is written as `F#:8 C#:4`.
2. **Should a substitution be able to change just the key?** A `:replace` rule whose only part is `Part { key: :parallel(modes.minor) }` was never applied to G in 200 seeds, even with a chance of 100. So later rules stay in C major, and there's no warning. Neither README.md nor NOTES.md says that a substitute has to be a different chord.
3. **Should a loop of one chord avoid ending on that chord?** C for 8 as a loop, with `diatonic`, a busyness of 3 and seed 12, gives `C:2 F:2 C:4`, so C runs into C at the join. About one seed in ten ends on C. NOTES.md allows that, though elsewhere a repeat that can be avoided is a last resort.

The gaps that the owner has already settled are as described: an anchor stays even if it clashes, a voicing can go above 127, and a chart has no limit.
