import ./meter { Meter, Section }
import ./outline { Anchor }
import ./part { Harmony }
import ./scale { Scale }
import ./tree { Cause, Role }

fn piece(symbol: Str, start: Tick, end: Tick, role: Role = :replaces) -> Node {
  harmony = Harmony { chord: Chord.parse(symbol), key: Scale.parse("C major") }
  Node { span: Span { start, end }, harmony, cause: Cause { rule: "rule", role, source: 1 } }
}

fn kept(symbol: Str, start: Tick, end: Tick) -> Node { piece(symbol, start, end, :continues) }

fn timed(symbol: Str, start: Tick, end: Tick, anchor: Size, node: NodeId) -> TimedChord {
  TimedChord { span: Span { start, end }, chord: Chord.parse(symbol), anchor, node }
}

// G, and then C from tick 4 to 12, which is marked at tick 8. The melody has an accented F at 5.
fn sample() -> Timeline {
  anchors: List<Anchor> = [
    Anchor { chord: Chord.parse("G"), length: 4 },
    Anchor { chord: Chord.parse("C"), length: 8, marks: [4] },
  ]

  melody = Melody {
    notes: [Note { pitch: 65, start: 5, length: 1, is_accented: true }],
    clashes: [:above_any_tone(1)],
  }

  Timeline.new(Outline { scale: Scale.parse("C major"), anchors, melody }, min_length: 2)
}

test "a chord's time is divided among its replacements" {
  var timeline = sample()
  g = timed("G", 0, 4, anchor: 0, node: 0)
  expect timeline.chords == [g, timed("C", 4, 12, anchor: 1, node: 1)]
  expect timeline.replace(1, [piece("G7", 4, 8), kept("C", 8, 12)], first: 2)
  expect timeline.chords
    == [g, timed("G7", 4, 8, anchor: 1, node: 2), timed("C", 8, 12, anchor: 1, node: 3)]
}

test "an anchor that clashes may still be divided" {
  var timeline = sample()
  expect timeline.replace(1, [kept("C", 4, 10), piece("Am", 10, 12)], first: 2)
}

test "an anchor that clashes isn't brought back once it has been replaced" {
  var timeline = sample()
  expect timeline.replace(1, [piece("G7", 4, 8), kept("C", 8, 12)], first: 2)
  expect not timeline.replace(1, [piece("C", 4, 6, each(Role.all)), kept("G7", 6, 8)], first: 4)
  expect timeline.replace(1, [kept("G7", 4, 6), piece("C", 6, 8)], first: 4)
}

test "a rule may bring in the anchor's own chord on its mark" {
  var timeline = sample()
  expect timeline.replace(1, [kept("C", 4, 8), piece("C", 8, 12, :prepares)], first: 2)
}

test "a change that would break a promise is refused" {
  (left, right) = each(
    (piece("G7", 4, 7), kept("C", 8, 12)),  // A gap.
    (piece("G7", 4, 8), kept("C", 7, 12)),  // An overlap.
    (piece("G7", 4, 8), kept("C", 8, 13)),  // Too long.
    (piece("G7", 4, 5), kept("C", 5, 12)),  // Under the minimum.
    (piece("G7", 4, 9), kept("C", 9, 12)),  // Over the mark.
    (piece("Em", 4, 8), kept("C", 8, 12)),  // A clash.
    (piece("C", 4, 8), kept("C", 8, 12)),   // A clash that the anchor had too.
  )

  var timeline = sample()
  expect not timeline.replace(1, [left, right], first: 2)
  expect not timeline.replace(1, [], first: 2)
  expect timeline.chords == sample().chords
}

test "only a chord that starts with its anchor may hold across a stronger tick" {
  // The barlines are at ticks 0, 5 and 10, and the other groups start at 2 and 7.
  meter = Meter { sections: [Section { beat: 1, groups: [2, 3] }] }
  var timeline = Timeline.new(Outline { ..sample().outline, meter }, min_length: 1)
  expect not timeline.replace(1, [kept("C", 4, 7), kept("C", 7, 12)], first: 2)
  expect not timeline.replace(1, [kept("C", 4, 9), piece("Am", 9, 12)], first: 2)
  expect timeline.replace(1, [kept("C", 4, 7), kept("C", 7, 10), piece("Am", 10, 12)], first: 2)
}

test "an outline that can't keep the promises is refused" {
  scale = Scale.parse("C major")
  good = Anchor { chord: Chord.parse("C"), length: 4, marks: [3, 0] }
  short = Outline { scale, anchors: [good, Anchor { ..good, length: 3, marks: [] }] }
  mismarked = Outline { scale, anchors: [Anchor { ..good, marks: [4] }] }
  long = Outline { scale, anchors: [Anchor { ..good, length: 1 << 56 }, good] }

  expect Timeline.new(short, 4) fails :anchor_too_short(1)
  expect Timeline.new(mismarked, 4) fails :mark_outside_anchor(0)
  expect Timeline.new(long, 4) fails :too_long(1)
}
