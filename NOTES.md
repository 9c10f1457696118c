# Notes
## Open questions
- **What is busyness?** It's taken to be the number of chords in the whole progression. If the rules run out first, the sparser progression is returned with its `shortfall`, since a game would rather play that than nothing.
- **Whose time does a preparation take?** An anchor that's marked on its first beat can't give up the start of its own time. So a preparation takes either the start of its chord's time, or the end of the previous chord's.
- **Does the clash table judge only one-for-one substitutions?** It's taken to judge every chord that a rule brings in. An anchor is the user's own choice, and stays even if it clashes.

## Rules that must always hold
1. My progression is exactly as long as my outline, with no gap and no overlap.
2. Each of my anchor chords sounds on every beat that I marked.
3. No chord that a rule brings in clashes, by my table, with an accented note of my melody.
4. No chord is shorter than my minimum.
5. I get as many chords as I asked for, unless no rule fits any more. The rules never add too many.
6. Every chord's explanation is true: its chain of rules leads from one of my anchors to that chord.
