# Notes
## Open questions
- **What is busyness?** It's taken to be the number of chords in the whole progression. If the rules run out first, the sparser progression is returned with its `shortfall`, since a game would rather play that than nothing.
- **Whose time does a preparation take?** An anchor that's marked on its first beat can't give up the start of its own time. So a preparation takes either the start of its chord's time, or the end of the previous chord's.
- **Does the clash table judge only one-for-one substitutions?** It's taken to judge every preparation and replacement, even one that's the same as the chord whose time it takes. An anchor is the user's own choice, and stays even if it clashes.
- **Should a cut move to reach the busyness?** It doesn't. Twelve ticks with a minimum of 4 are halved as 6 and 6, so a busyness of 3 falls short for every seed, unless the grid is 4. The alternative is to bend a rule's shares, or to go back and try other rules.
- **Is all of a prepared chord protected?** It is. If the C of G C is divided as C C, neither half is substituted, and each piece that's kept of a preparation has to go on leading. The alternative is to protect only the two pieces that meet, which allows G C Am.
- **May a substitution move a repeat?** It may, since repeats are counted net: G7 G7 Db7 can become G7 Db7 Db7. The alternative is to refuse any substitute that repeats a neighbor.

## Rules that must always hold
1. My progression is exactly as long as my outline, with no gap and no overlap.
2. Each of my anchor chords sounds on every beat that I marked.
3. No chord that a rule brings in clashes, by my table, with an accented note of my melody.
4. No chord is shorter than my minimum.
5. I get as many chords as I asked for, unless no rule fits any more. The rules never add too many.
6. Every chord's explanation is true: its chain of rules leads from one of my anchors to that chord.

## Other rules
- A cut goes to the nearest tick on the grid, or the later of two. If a chord would then be too short, cover a mark or clash, the rule doesn't fit. Its shares aren't bent to make it fit.
- The grid counts from tick 0. Anchors needn't start on it.
- An accented note counts for as long as it's held, in any octave. The table is taken literally, so `:above_any_tone(1)` forbids C over Cmaj7.
- A chord with the same root as the one before it, and no new note, is a repeat. A division adds a repeat only when no other division fits anywhere, and a substitution never adds one. Ending one repeat while starting another doesn't add one. A repeat counts toward the busyness.
- Each anchor, and each chord that a division makes, gets one chance of substitution. A substitute gets no other until it's divided.
- Once a chord has been prepared, it isn't substituted, and a `:replace` rule has to begin with it. A `:replace` rule that divides a preparation has to end with it. More preparations may still come between the two.
- A preparation that fits both at the start of a chord and at its end, before the next chord, is as likely in either place.
- A preparation's chain starts at the anchor that it leads toward, even if it took its time from the anchor before. The tree shows whose time it took.
- A rule doesn't apply if it counts steps from a root that's outside its key, or builds a triad or a seventh on one. `:of_target` needs a chord with a third and a perfect fifth.
- Parallel keys with the same number of notes match degree for degree, so Am in C major becomes Ab in C minor.
- A voicing isn't kept within MIDI's range, so a `lowest` above 105 can give notes above 127.
- Symbols are spelled for the outline's scale, but never as Cb, E# or a double accidental.
