// Expands a short harmonic outline into a chord progression, and explains why each chord is there.

pub module

import ./src/chord
import ./src/explanation
import ./src/melody
import ./src/meter
import ./src/options as settings
import ./src/outline as outlines
import ./src/part
import ./src/pitch
import ./src/progression
import ./src/promises
import ./src/rule
import ./src/ruler
import ./src/scale
import ./src/search
import ./src/span
import ./src/spelling
import ./src/timeline
import ./src/tree

// Pitch
pub type PitchClass = pitch.PitchClass
pub type Intervals = pitch.Intervals
pub type Spelling = pitch.Spelling
pub type Chord = chord.Chord
pub type UnknownChord = chord.UnknownChord
pub type Scale = scale.Scale
pub type Degree = scale.Degree
pub type UnknownScale = scale.UnknownScale
pub type Harmony = part.Harmony

// Time
pub type Tick = span.Tick
pub type Length = span.Length
pub type Span = span.Span
pub type Meter = meter.Meter
pub type Section = meter.Section
pub type Count = meter.Count

// How strong a tick is. It's public because `Meter.strength` returns it, which the claims of
// `expand` rest on. That's a spec function, so a caller needs this type only to write claims of its
// own.
pub type Strength = meter.Strength

// The outline
pub type Outline = outlines.Outline
pub type OutlineError = outlines.OutlineError
pub type Anchor = outlines.Anchor
pub type Melody = melody.Melody
pub type Note = melody.Note
pub type Clash = melody.Clash

// The rules
pub type Rule = rule.Rule
pub type Action = rule.Action
pub type Part = part.Part
pub type Root = part.Root
pub type Tones = part.Tones
pub type Borrowing = part.Borrowing
pub type Share = part.Share
pub type Options = settings.Options
pub type Percent = settings.Percent

// The result
pub type Progression = progression.Progression
pub type TimedChord = timeline.TimedChord
pub type Position = ruler.Position
pub type Tree = tree.Tree
pub type Node = tree.Node
pub type Notation = spelling.Notation
pub type NodeId = tree.NodeId
pub type Cause = tree.Cause
pub type Role = tree.Role

// A meter that's laid out along the ticks. It's public only because `Progression.ruler` holds one.
// A caller can't build one or ask it about a tick, and should use `Progression.position` and
// `Progression.chart`.
pub type Ruler = ruler.Ruler

// Divides the longest chord by one of the rules, again and again, until there are
// `options.busyness` chords or no rule fits. The result's `shortfall` says which it was.
pub fn expand(outline: Outline, rules: [Rule], options: Options) -> Progression fails OutlineError {
  claim succeeds
    == (outline.is_playable(options.min_length) and outline.has_playable_meter(options.grid))
  claim terminates

  // The chords follow one another, and their durations add up to the outline's length.
  claim if succeeds { timeline.tiles(result.chords, 0, outline.length()) }
  claim if succeeds {
    result.chords.sum(timed => timed.span.end - timed.span.start) == outline.length()
  }

  claim if succeeds {
    every index in 0..outline.anchors.size {
      promises.sounds_on_marks(result.chords, outline, index)
    }
  }

  // With a meter, only a chord that starts with an anchor can hold across a stronger tick.
  claim if succeeds {
    every timed in result.chords { timeline.follows_meter(timed, outline) }
  }

  // Only an anchor's own chord, in its own time, can clash with the melody.
  claim if succeeds {
    every timed in result.chords { timeline.respects(timed, outline) }
  }

  // Even that one is only kept. No chord that's credited to a rule clashes.
  claim if succeeds { explanation.brings_in_no_clash(result.tree.nodes, outline) }

  claim if succeeds {
    every timed in result.chords { timed.span.end - timed.span.start >= options.min_length }
  }

  claim if succeeds {
    result.chords.size + result.shortfall == max(options.busyness, outline.anchors.size)
  }

  // The chords are the leaves of the tree.
  claim if succeeds {
    every timed in result.chords { explanation.has_leaf(timed, result.tree.nodes) }
  }

  claim if succeeds {
    explanation.plays_every_leaf(result.chords, result.tree.nodes)
  }

  // The tree's roots are the anchors, and the rules made all of its other nodes.
  claim if succeeds { explanation.starts_with_anchors(result.tree.nodes, outline) }
  claim if succeeds {
    explanation.has_true_causes(result.tree.nodes, outline, rules)
  }

  // The tree shows whose time each chord took.
  claim if succeeds { explanation.has_true_parents(result.tree.nodes, outline) }
  claim if succeeds { explanation.shares_out_time(result.tree.nodes) }

  // Each chord's chain of rules leads from one of the anchors to that chord.
  claim if succeeds {
    every timed in result.chords {
      if result.chain(timed) returns chain {
        explanation.explains(chain, timed.chord, outline, rules)
      }
    }
  }

  expanded = search.run(outline, rules, options)
  proof promises.durations_add_up(expanded.chords, outline.length())
  prove every index in 0..outline.anchors.size {
    promises.sounds_on_marks(expanded.chords, outline, index)
  } by {
    promises.anchor_sounds(expanded.chords, outline, index)
  }

  prove every timed in expanded.chords {
    if expanded.chain(timed) returns chain {
      explanation.explains(chain, timed.chord, outline, rules)
    }
  } by {
    explanation.chain_is_true(expanded.tree, timed, outline, rules)
  }

  expanded
}
