# Notes
## Open questions
None.

## Rules that must always hold
1. My progression is exactly as long as my outline, with no gap and no overlap.
2. Each of my anchor chords sounds on every beat that I marked.
3. No chord that a rule brings in clashes, by my table, with an accented note of my melody. The notes that my meter accents are judged like those that I flag. In a loop, that holds on every pass.
4. No chord is shorter than my minimum.
5. I get as many chords as I asked for, unless no rule fits any more. The rules never add too many.
6. Every chord's explanation is true: its chain of rules leads from one of my anchors to that chord.
7. With a meter, no chord holds across a stronger tick than the one it starts on, unless it starts where one of my anchors starts.
8. In a loop, the last chord and the first are neighbors like any other two.
9. Once a dominant leads to a chord, later preparations don't take its resolution away. It leads if it's a preparation, a substitute for one, or a kept piece of either. Only the chord directly after it is guarded, in the way that README.md gives, and that doesn't limit `:replace` rules.
10. Spelling changes only text: never a pitch, a cut, or whether a key counts as borrowed.
11. A note of my scale has one name, whichever chord it's the root of.

## Other rules
### Cuts
- The grid counts from tick 0. Anchors needn't start on it.
- Without a meter, a cut goes to the nearest tick on the grid, or the later of two. If a chord would then be too short, cover a mark or clash, the rule doesn't fit. Its shares aren't bent to make it fit.
- With a meter, a rule's shares give each cut an exact, ideal place, and the cuts are placed as follows. The rule doesn't fit if a cut is left with no tick, or if the result would break a rule that must hold. No other placing is tried.
  1. Take the ticks on the grid that are at least the minimum length from both ends of the time being divided. Keep only the strongest of those.
  2. Find the cut whose ideal place is nearest to one of them, and put it there. On a tie, take the later tick, and then the earlier cut.
  3. Do the same in the time on either side, for the cuts on that side. Their ideal places don't change.

### Clashes
- The clash table is taken literally, so `:above_any_tone(1)` forbids C over Cmaj7. It judges every preparation and replacement, even one that's the same as the chord whose time it takes.
- In a loop, a note that's held past the end is accented after tick 0 just if it was where it started. A note that starts at or after the end isn't played.

### Choosing a rule
- A rule doesn't apply if it counts steps from a root that's outside its key, or builds a triad or a seventh on one. `:of_target` needs a chord with a third and a perfect fifth.
- Parallel keys with the same number of notes match degree for degree, so Am in C major becomes Ab in C minor.
- Each anchor, and each chord that a division makes, gets one chance of substitution. A substitute gets no other until it's divided.
- A preparation that fits both at the start of a chord and at its end, before the next chord, is as likely in either place.
- Once a chord has been prepared, it isn't substituted, and a `:replace` rule has to begin with it. A `:replace` rule that divides a preparation has to end with it. That goes for every piece that's kept of either.
- A chord with the same root as the one before it, and no new note, is a repeat. It counts toward the busyness. A division adds a repeat only when no other division fits anywhere. Ending one repeat while starting another doesn't add one, so G7 G7 Db7 can become G7 Db7 Db7. Likewise a loop of one chord already has a repeat, so it can become C F C and end on its own chord.

### The result
- A preparation's chain starts at the anchor that it leads toward, even if it took its time from the anchor before. The tree shows whose time it took.
- A chart has a cell even for a beat that's only partly inside the outline, and ends with a `|` even in the middle of a bar. With no anchors, it's empty.
- A voicing isn't kept within MIDI's range, so a `lowest` above 105 can give notes above 127.
- Two names for one scale, such as "Gb major" and "F# major", parse to values that aren't `==`. A scale that's parsed from its usual name is `==` to the one that's built from its semitones. A node's key is `==` to the outline's scale just if it isn't borrowed.
