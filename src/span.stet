// Time is counted in whole ticks, so that durations add up exactly. The caller decides what a tick
// is: a beat, a sixteenth note or a MIDI tick.

pub type Tick = Size
pub type Length = Size where it >= 1

// The ticks from `start` up to `end`, which is left out.
pub data Span { start: Tick, end: Tick }

pub fn Span.length(self) -> Int { @end - @start }

pub fn Span.has(self, tick: Int) -> Bool { @start <= tick < @end }

pub fn Span.contains(self, inner: Span) -> Bool { @start <= inner.start and inner.end <= @end }
