# elaborate
This Stet package turns a few chords into a whole chord progression, and explains why each chord is there. It's for programs such as practice apps and game soundtracks, which need an accompaniment that is fresh each time but still leads somewhere.

You write a short *outline*, which has a scale and the few chords that the music has to arrive on. Those chords are its *anchors*. You also choose some rules, and say how many chords you want in all, which is the *busyness*. The package then divides the anchors' time among new chords until there are that many.

A rule can put a chord before another to lead to it, as G7 leads to C. That new chord is a *preparation*. A rule can also divide a chord into several, or swap it for one other chord, which is a *substitution*. It may take its chords from a key other than your scale, which is then a *borrowed key*. A seed decides among the rules that fit, so each seed can give another accompaniment.

## Expanding an outline
Add the package to your program with `stet add PATH music/elaborate`, where PATH is this folder. Then call `expand` with an outline, a list of rules and some options.

This program expands C, F and C into seven chords with the ready-made jazz rules. For each chord, it prints when it starts, its MIDI notes, and the rules that led to it from an anchor.

```stet
import music/elaborate { Anchor, Chord, Melody, Note, Options, Outline, Scale }
import music/elaborate/presets

fn main() {
  outline = Outline {
    scale: Scale.parse("C major"),
    anchors: [
      Anchor { chord: Chord.parse("C"), length: 8 },
      Anchor { chord: Chord.parse("F"), length: 8 },
      Anchor { chord: Chord.parse("C"), length: 4, marks: [0, 3] },
    ],
    melody: Melody {
      notes: [Note { pitch: 74, start: 14, length: 2, is_accented: true }],
      clashes: [:above_any_tone(1)],
    },
  }

  options = Options { busyness: 7, min_length: 2, seed: 1 }
  progression = elaborate.expand(outline, presets.jazz, options)
  if progression.shortfall > 0 { Log.line("the rules ran out before the busyness was reached") }

  for timed in progression.chords {
    Console.print("{timed.span.start} {timed.chord.voicing(48)} {progression.explain(timed)}")
  }
}
```
```text
0 [48, 52, 55] C (anchor)
4 [55, 58, 62, 65] F (anchor) > Gm7 (two-five, in F major)
6 [54, 58, 61, 64] F (anchor) > C7 (two-five, in F major) > Gb7 (tritone substitute, in F major)
8 [53, 57, 60] F (anchor)
12 [50, 53, 57, 60] C (anchor) > Dm7 (two-five)
14 [55, 59, 62, 65] C (anchor) > G7 (two-five)
16 [48, 52, 55] C (anchor)
```

For a longer example, demo/main.stet accompanies a tune in 4/4 in three styles, and prints their charts and a whole tree. Build it with `stet build demo/main.stet -o tmp/demo`, and run `tmp/demo 7`, where 7 is a seed.

## What you give
Time is in whole **ticks**, which can be beats, as above, or anything finer. Pitches are MIDI note numbers.

- **Anchors** follow one another. Each has to sound on its `marks`, which count from its own start and are `[0]` by default. Mark the last tick too if the piece has to end on that chord. An anchor with no marks may be replaced altogether.
- **The melody** is optional. It comes with your table of `clashes`, and no rule brings in a chord that clashes with an accented note. A row of the table forbids a note that's `:above_any_tone(semitones)` of a chord, `:above_root(quality, semitones)`, or `:outside_chord`. An anchor stays even if it clashes.
- **The meter** is optional too, and is described below.
- **`is_loop`** is off by default. It lets the end lead back to the start, and is also described below.
- **Chords** are a root such as `F#` or `Bb`, alone or with one of `m dim aug sus2 sus4 6 m6 7 7sus4 maj7 m7 mmaj7 m7b5 dim7 9 maj9 m9`. **Scales** are a tonic and `major`, `minor`, `harmonic minor`, `melodic minor`, `dorian`, `phrygian`, `lydian`, `mixolydian` or `locrian`. Build any other from its semitones, as in `Scale { tonic: 2, mode: Intervals.of([0, 3, 5, 7, 10]) }`, where 0 is C.

| Option | Meaning | Default |
|-|-|-|
| `busyness` | How many chords you want, counting the anchors | Required |
| `min_length` | The fewest ticks that a chord may have | Required |
| `grid` | Chords are only divided at multiples of this. If ticks are fine, set it to a beat | 1 |
| `substitution_percent` | The chance that one-for-one substitutions are tried on a chord | 25 |
| `seed` | The same inputs and seed give the same progression | 0 |

`expand` divides the longest chord by a rule that fits, and does so again until there are enough chords. If no rule fits any more, it returns the chords that it has. The result's `shortfall` then says how many are missing, and another seed may get further.

## What you get
Each of `progression.chords` has a `span` and a `chord`. `chord.pitches()` is its set of pitch classes, and `chord.voicing(lowest)` its MIDI notes. `progression.chain(timed)` returns the nodes that lead from an anchor to that chord, each with its rule and key, and `explain` writes them as a line. `progression.tree` has a node for every chord that was made, below the chord whose time it took, and `tree_text()` draws it.

Printing a progression gives each chord with its length, as in `C:4 G7:2 C:2`. To show one chord, use `progression.symbol(timed)`, which spells it for your scale.

## Following a meter
The place where a rule divides a chord's time is a *cut*. Without a meter, cuts ignore barlines. Here is a waltz with a pickup of one beat:

```stet
import music/elaborate { Anchor, Chord, Meter, Options, Outline, Scale, Section }
import music/elaborate/presets

fn main() {
  waltz = Outline {
    scale: Scale.parse("C major"),
    anchors: [
      Anchor { chord: Chord.parse("G7"), length: 1 },
      Anchor { chord: Chord.parse("C"), length: 9 },
      Anchor { chord: Chord.parse("F"), length: 6 },
      Anchor { chord: Chord.parse("C"), length: 3, marks: [0, 2] },
    ],
    meter: Meter { sections: [Section { beat: 1, groups: [3] }], pickup: 1 },
  }

  options = Options { busyness: 8, min_length: 1, seed: 1 }
  progression = elaborate.expand(waltz, presets.pop, options)
  if progression.chart() is some(chart) { Console.print(chart) }
  if progression.position(progression.chords[2]) is some(position) {
    Console.print("The third chord is at bar {position.bar}, beat {position.beat}.")
  }
}
```
```text
| G7 | C . Ab | F . . | C . . | F . . | G7 . . | C . . |
The third chord is at bar 1, beat 3.
```

- **A section** gives the ticks in a `beat`, the `groups` of beats in a bar (4/4 is `[2, 2]`, and 7/8 may be `[2, 2, 3]`), and how many `bars` it lasts, which is 1 by default. The last section goes on to the end, whatever its count. Anchors may start and end anywhere.
- **The `pickup`** is the ticks before the first full bar, and the default of 0 means that there is none. It ends an extra bar of the first section's kind, so it may start partway through a beat.
- **A meter is refused** if its pickup is a whole bar or more, or if the pickup or any section's beat isn't a multiple of `grid`. That goes even for a section that the outline never reaches. The error names the section, which for the pickup is the first.
- **Cuts** go to the strongest ticks that leave room for `min_length`: barlines, then the starts of groups, then other beats, then the rest of the grid. A rule's shares choose among those, as NOTES.md spells out. A rule doesn't fit if a chord would hold across a stronger tick than the one it starts on, unless it starts where an anchor does.
- **`accents_melody: true`** accents every note that starts on a barline or at the start of a group, besides those that you flag. It's off by default.
- **`progression.position(timed)`** is a chord's `bar`, its `beat` and the `ticks` past that beat. Bars and beats count from 1, and a pickup is in bar 0.
- **`progression.chart()`** has a cell for each beat, which lists the chords that start in it, as in `C,Am`, or is a dot. Without a meter, it and `position` return none.

## Looping
If an outline is played round and round, say so with `is_loop`, and the rules can write its *turnaround*, which is the chords that lead back to the start:

```stet
import music/elaborate { Anchor, Chord, Meter, Options, Outline, Scale, Section }
import music/elaborate/presets

fn main() {
  cue = Outline {
    scale: Scale.parse("A minor"),
    anchors: [
      Anchor { chord: Chord.parse("Am"), length: 4 },
      Anchor { chord: Chord.parse("F"), length: 4 },
      Anchor { chord: Chord.parse("Dm"), length: 8 },
    ],
    meter: Meter { sections: [Section { beat: 1, groups: [2, 2] }] },
    is_loop: true,
  }

  options = Options { busyness: 5, min_length: 2, seed: 1 }
  progression = elaborate.expand(cue, presets.jazz, options)
  if progression.chart() is some(chart) { Console.print(chart) }
  if progression.chords.last() is some(last) { Console.print(progression.explain(last)) }
}
```
```text
| Am . . . | F . . . | Dm . . . | Bm7b5 . E7 . |
Am (anchor) > E7 (two-five)
```

- **The first chord comes after the last.** A rule may prepare it at the end of the last chord's time, with the same odds as between any two neighbors, and it counts as a repeat if it repeats the last. A loop of one chord follows itself.
- **A turnaround isn't promised.** If no rule prepares the start, there's none.
- **The tune loops too.** Each note that starts inside the outline is played every time, for its full length, so an accented note that's held past the end can clash with the first chords.
- **You get one pass,** which is what `busyness`, positions and the chart count. Tick 0 follows the last tick, even if it's in a pickup, and the bars start afresh from there.

## Writing rules
`presets` has the sets `diatonic`, `pop` and `jazz`, and each of their rules by name. Join lists to add your own, as in `presets.pop + [backdoor]`, where `backdoor` is this rule:

```stet
import music/elaborate { Part, Rule }
import music/elaborate/modes

// Precedes the tonic with the seventh chord a step below it in the parallel minor: Bb7 C.
const backdoor: Rule = Rule {
  name: "backdoor",
  action: :precede,
  parts: [Part { root: :steps(-1), tones: :seventh, key: :parallel(modes.minor) }],
  degrees: [1],
}
```

The chord that a rule is applied to is its *target*. `degrees` and `qualities` limit which chords those can be, and `weight` says how often the rule is chosen among those that fit. Each of its `parts` describes one chord, and its `action` says where they go.
- `:precede` makes the parts a preparation. They go just before the target, in the start of its time or the end of the previous chord's. The chord that gives up the time keeps `kept_share` shares of it.
- `:replace` shares all of the target's time among the parts. `Part {}` is the target itself. With one part, the rule is a substitution. A substitute has to be a different chord, so a rule that only changes the key, such as `Part { key: :parallel(modes.minor) }` alone, is never applied.

| A part's | Choices, with the default first |
|-|-|
| `root` | `:semitones(0)` or any other number above the target's root, or `:steps(n)` of the key. A fifth is 4 steps |
| `tones` | `:same` as the target's quality, the key's `:triad` or `:seventh`, or a fixed one such as `:quality(qualities.dominant7)` |
| `key` | `:same` as the target's, `:home`, `:parallel(mode)`, the major or minor key `:of_target`, or `:on_target(mode)`. Later rules elaborate the new chord in this key |
| `share` | 1, or more for a larger share of the time |

The presets count steps for scales of seven notes. In another scale they count the same number of steps, so "fifth above" may not be a fifth, and its chord may have no name. In the pentatonic scale above, it puts `C(0-5-9)`, which is C, F and A, before Dm.

### What may follow a dominant
A later preparation may come between an earlier one and its target. But a *dominant*, which is a 7 or 9 chord, needs to resolve. So directly after a dominant that prepares something, a later preparation has to end in one of two ways:
- It ends on a dominant too.
- It prepares a dominant, and ends on a chord whose root is a perfect fifth above that one's.

So D7 G7 may become D7 Dm7 G7, but E7 Am never becomes E7 Em Am. Only the chord directly after the dominant is guarded, so once D7 Dm G7 stands, a later preparation may still make it `D7 Dm F G7`. An anchor may be followed by anything, even if it's a dominant. NOTES.md gives the other ways in which a preparation is protected.

## How chords are written
The progression, its chart, its explanations and its tree all write a chord the same way, and `progression.symbol(timed)` returns that symbol. Use it to show a chord, since a bare chord has no key and always prints with flats:

```stet
import music/elaborate { Anchor, Chord, Options, Outline, Scale }

fn main() {
  anchors: List<Anchor> = [Anchor { chord: Chord.parse("F#m"), length: 4 }]
  outline = Outline { scale: Scale.parse("D major"), anchors }
  progression = elaborate.expand(outline, [], Options { busyness: 1, min_length: 1 })
  for timed in progression.chords {
    Console.print("{progression.symbol(timed)}, and not {timed.chord}")
  }
}
```
```text
F#m, and not Gbm
```

- **Your scale keeps its name,** so "Gb major" has Gb, Ebm and Db7 where "F# major" has F#, D#m and C#7. One that's built from semitones, or named with Cb, Fb, E# or B#, gets its usual name.
- **Each note of your scale has one name,** whichever chord it's the root of and whatever made that chord, so A dorian has `F#dim`, `F#m` and `F#7`. It's the name that the scale gives to the root of its own triad on that note. In the nine named modes, that's the letter of its degree, unless that would need one of the names that are never written. This holds for scales of any size, named or built from semitones, and for `scale.symbol_of(chord)` too.
- **A preparation follows its chord** if its root is outside your scale, and is a perfect fifth or a whole tone above that chord's. It then takes the letter a fifth or a second above that chord's, as in `F#7 B7` and `Abm7 Db7`, and so does each piece that's kept of it.
- **Your scale alone spells every other chord,** whatever its neighbors are and however you typed it. That includes anchors and substitutes, so in C major the anchors F#7 and B7 come back as `Gb7 B7`. A root from outside the scale may depend on its chord's quality, so C major also has `F#m7`.
- **Cb, Fb, E#, B# and double accidentals are never written.** The scale spells a preparation that would need one.
- **A chord that has no name** is its root and then the semitones of its notes above that root, so `C(0-5-9)` is C, F and A. `Chord.parse` doesn't read that form.
- **A borrowed key's tonic** is written like the chord that the key is built on, or like the tonic of the key that it's parallel to. A node's `notation` records how its root and that tonic are written, which its bare `harmony` doesn't know.

## What's proved
Stet's prover has checked what this section says, for every outline, meter, set of rules and seed, in a loop or not. The exceptions are named where they arise. Run `stet prove` to check it again.

Whenever `expand` returns, these are true of the chords:
- They follow one another with no gap or overlap, and their durations add up exactly to the outline's length.
- Each anchor chord sounds on each of its marks.
- No chord is shorter than `min_length`.
- No chord that a rule brings in clashes, by your table, with an accented note that sounds during it. That covers notes in any octave, those that the meter accents, and those that a loop holds over from any earlier pass. Only your own anchors, and what's left of them, can clash.
- With a meter, no chord holds across a stronger tick than the one it starts on, unless it starts where one of your anchors starts.
- There are no more chords than `busyness`, unless the anchors alone are more, and `shortfall` is exactly how many are missing. That it falls short only when no rule fits is only tested.

These are true of their explanations:
- The tree starts with your anchors, and its leaves are exactly the chords that are played.
- A node's children fill its time exactly. Each was made from that node, or prepares a chord that starts where the node ends, which at the end of a loop is tick 0. That a preparation still leads to its chord in the finished progression is only tested.
- Each chord's `chain` starts with one of your anchor chords and ends with that chord. Each later link is built from the one before it by a part of the rule that it names, and that rule's `qualities` and `degrees` allow it. Which chord a part builds, and which degree a root is on, are only tested.

`expand` never runs forever. It refuses an outline in these cases, and in no others:
- An anchor is shorter than `min_length`, or has a mark outside it.
- The outline is longer than 2^56 ticks.
- A meter's beat or pickup is off the grid, or its pickup is a whole bar or more.

Checking a meter, and finding a tick's strength or position in it, never panic, however large its numbers. That the rest of `expand` doesn't panic is only tested, and the same goes for `chart`.

For every chord, `pitches` and `voicing` have all of its notes and no others. A voicing starts on the first root at or above `lowest`, and rises within an octave.

For each of its own notes, a scale makes the same choice between a sharp and a flat whatever the chord's quality. Which name it chooses, and that a progression's text keeps to it, are only tested.

## What's only tested
The rest is tested but not proved, so it's only known to hold for the inputs that were tried. Run `stet test` to try them.

An audit expands thousands of random outlines, with their own meters and rules, and replays each one a rule at a time against slow, separate models. It checks these things:
- A rule's chords are all there, in order, and are cut at the nearest ticks on the grid, or where the meter puts them.
- The longest chord is divided first, and there's a shortfall only when no rule fits.
- A substitution never adds a *repeat*, which is a chord that brings nothing new after the one before it. A division does so only as a last resort.
- Later rules don't undo a preparation, even once it has been substituted, and a dominant is followed only as described above.
- In all of those, a loop's last chord and its first are neighbors like any other two.
- The progression, its chart, its explanations, its tree and `symbol` all spell each chord and key as described above, with its true pitch. They give no note of the scale two names as a root.
- Naming a scale with a sharp or with a flat gives the same pitches, cuts and borrowed keys.
- The same inputs and seed give the same progression, and `expand` doesn't panic.

Other tests try many scales and meters:
- In random scales, a part counts steps along its key, and stacks every other note for a triad or a seventh.
- In every named mode and on every tonic, the scale keeps its name, and its roots are spelled one to a letter where they can be.
- In every scale that can be built, a major or minor chord on one of its notes has the name of the scale's own triad there.
- In random meters, positions and charts agree with counting out the bars.

Examples that were chosen by hand cover the rest:
- They show which chord and key each kind of part builds, and what each preset does.
- They check how chords and scales are read and spelled, what `explain` and `tree_text` write, and what the errors say.
- They count the results of 1,000 seeds to see that weights and `substitution_percent` give the right odds, for a turnaround too. They also check that each new chord gets its chance of substitution.
- They record the exact progressions that a few seeds give, including those on this page, so a test fails if a later version changes one.

Indexes and arithmetic that aren't proved safe are checked at run time.

## Speed
With the presets, 32 bars take about a millisecond, and an hour of music (7,200 chords and as many notes) takes under half a second. Twice the length takes up to four times as long, even with no melody, so expand anything much longer in sections. The time can also grow with the square of the number of rules: 32 bars take up to 10 ms with 100 rules, and 100 ms with 400.

With a meter or in a loop, the times are about the same, and an anchor's length makes no difference. Only a chart grows with the number of beats: a million take about 70 ms and 2.5 MB, and there's no limit, so don't ask for one of billions.
