import ./melody { Melody, Note }
import ./outline { Anchor }
import ./scale { Scale }

fn piece(symbol: Str, start: Tick, end: Tick, anchor: Size = 1) -> TimedChord {
  TimedChord { span: Span { start, end }, chord: Chord.parse(symbol), anchor, node: anchor }
}

// G, and then C from tick 4 to 12, which is marked at tick 8. The melody has an accented F at 5.
fn sample() -> Timeline {
  anchors: List<Anchor> = [
    Anchor { chord: Chord.parse("G"), length: 4 },
    Anchor { chord: Chord.parse("C"), length: 8, marks: [4] },
  ]

  melody = Melody {
    notes: [Note { pitch: 65, start: 5, length: 1, is_accented: true }],
    clashes: [:above_any_tone(1)],
  }

  Timeline.new(Outline { scale: Scale.parse("C major"), anchors, melody }, min_length: 2)
}

test "a chord's time is divided among its replacements" {
  var timeline = sample()
  expect timeline.chords == [piece("G", 0, 4, anchor: 0), piece("C", 4, 12)]
  expect timeline.replace(1, [piece("G7", 4, 8), piece("C", 8, 12)])
  expect timeline.chords == [piece("G", 0, 4, anchor: 0), piece("G7", 4, 8), piece("C", 8, 12)]
}

test "an anchor that clashes may still be divided" {
  var timeline = sample()
  expect timeline.replace(1, [piece("C", 4, 10), piece("Am", 10, 12)])
}

test "an anchor that clashes isn't brought back once it has been replaced" {
  var timeline = sample()
  expect timeline.replace(1, [piece("G7", 4, 8), piece("C", 8, 12)])
  expect not timeline.replace(1, [piece("C", 4, 6), piece("G7", 6, 8)])
  expect timeline.replace(1, [piece("G7", 4, 6), piece("C", 6, 8)])
}

test "a change that would break a promise is refused" {
  (first, second) = each(
    (piece("G7", 4, 7), piece("C", 8, 12)),  // A gap.
    (piece("G7", 4, 8), piece("C", 7, 12)),  // An overlap.
    (piece("G7", 4, 8), piece("C", 8, 13)),  // Too long.
    (piece("G7", 4, 5), piece("C", 5, 12)),  // Under the minimum.
    (piece("G7", 4, 9), piece("C", 9, 12)),  // Over the mark.
    (piece("Em", 4, 8), piece("C", 8, 12)),  // A clash.
    (piece("G7", 4, 8, anchor: 0), piece("C", 8, 12)),
  )

  var timeline = sample()
  expect not timeline.replace(1, [first, second])
  expect not timeline.replace(1, [])
  expect timeline.chords == sample().chords
}

test "an outline that can't keep the promises is refused" {
  scale = Scale.parse("C major")
  good = Anchor { chord: Chord.parse("C"), length: 4, marks: [3, 0] }
  short = Outline { scale, anchors: [good, Anchor { ..good, length: 3, marks: [] }] }
  mismarked = Outline { scale, anchors: [Anchor { ..good, marks: [4] }] }
  long = Outline { scale, anchors: [Anchor { ..good, length: 1 << 56 }, good] }

  expect Timeline.new(short, 4) fails :anchor_too_short(1)
  expect Timeline.new(mismarked, 4) fails :mark_outside_anchor(0)
  expect Timeline.new(long, 4) fails :too_long(1)
}
