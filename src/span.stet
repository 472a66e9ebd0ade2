// The part of the audio that's sent. Its positions count from the whole file's first byte.

// It goes up to `end`, but doesn't include it. `Span {}` is all of the audio.
pub data Span { start: Size = 0, end: Size? = none } where end is not some(at) or start < at

// True if the position is at or after the end.
pub fn Span.is_over_at(self, position: Size) -> Bool { @end is some(end) and position >= end }

// What it includes of a piece of audio that begins at `position`.
pub fn Span.part_of(self, piece: [u8], position: Size) -> [u8] {
  claim every earlier: [u8] {
    if earlier.size == position { @of(earlier + piece) == @of(earlier) + result }
  }

  last = if @end is some(end) { (end - position).clamp(0, piece.size) } else { piece.size }
  piece[(@start - position).clamp(0, last)..last]
}

// What it includes of the whole audio.
pub spec fn Span.of(self, audio: [u8]) -> [u8] {
  audio[min(@start, audio.size)..min(@end else audio.size, audio.size)]
}

// The latest position whose cues count at a block. One at the end or after it never does.
pub spec fn Span.cutoff(self, block: Int) -> Int {
  if @end is some(end) { min(block, end - 1) } else { block }
}
