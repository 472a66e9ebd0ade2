// The part of the audio that's sent. Its positions count from the whole file's first byte.

// It goes up to `end`, but doesn't include it. `Span {}` is all of the audio.
pub data Span { start: Size = 0, end: Size? = none } where end is not some(at) or start < at

// True if the position is at or after the end.
pub fn Span.is_over_at(self, position: Size) -> Bool { @end is some(end) and position >= end }

// What it includes of a piece of audio that begins at `position`.
fn Span.part_of(self, piece: [u8], position: Size) -> [u8] {
  last = if @end is some(end) { (end - position).clamp(0, piece.size) } else { piece.size }
  piece[(@start - position).clamp(0, last)..last]
}

// Picks a span out of the audio as it arrives. For the proofs, `audio` is all that it has been
// given, and `kept` is all that it has returned.
pub type Cutter {
  pub readonly span: Span,
  pub readonly position: Size = 0,
  pub readonly audio: ProofOnly<List<u8>> = proof_only([]),
  pub readonly kept: ProofOnly<List<u8>> = proof_only([]),
}
  claim @position == @audio.size and @kept == @span.of(@audio)

pub fn Cutter.new(span: Span) -> Cutter { Cutter { span } }

// Returns what the span includes of the next piece of audio.
pub fn Cutter.cut(edit self, piece: [u8]) -> [u8] {
  claim @span == old @span and @audio == old @audio + piece
  claim @kept == old @kept + result

  part = @span.part_of(piece, @position)
  @position += piece.size
  (@audio, @kept) = (proof_only(@audio + piece), proof_only(@kept + part))
  part
}

// What a span includes of the whole audio.
pub spec fn Span.of(self, audio: [u8]) -> [u8] {
  audio[min(@start, audio.size)..min(@end else audio.size, audio.size)]
}

// The latest position whose cues count at a block. One at the end or after it never does.
pub spec fn Span.cutoff(self, block: Int) -> Int {
  if @end is some(end) { min(block, end - 1) } else { block }
}

// Two spans that meet hold the audio of the one that covers both, so no byte is lost or sent twice.
pub proof fn adjoining_spans_join(first: Span, second: Span, audio: [u8]) {
  require first.end == second.start

  claim first.of(audio) + second.of(audio) == Span { start: first.start, end: second.end }.of(audio)
  claim Span {}.of(audio) == audio
}
