// Takes a stream a piece at a time. This is the one place that decides what counts as damage.
part of stream

// How far a stream has been read, on the way to its `end`. `position` counts the audio so far.
//
// For the proofs, it began at `start` in the input, and `taken` is all that it has gone past.
type Walk {
  splitter: Splitter,
  end: Size?,
  position: Size = 0,
  showing: Label = Label {},
  start: ProofOnly<Int>,
  taken: ProofOnly<List<u8>> = proof_only([]),
  passed: ProofOnly<Passed> = proof_only(Passed {}),
}

fn Walk.new(input: io.Reader, interval: Interval, end: Size?) -> Walk {
  claim result.is_sound(interval, end) and result.start == input.position()
  claim result.taken == [] and result.passed == Passed {}

  Walk { splitter: Splitter(interval), end, start: proof_only(input.position()) }
}

// Passes on the piece that begins `offset` bytes into the input's buffer, and returns its size, or
// none at the end. If only part of a block is there, it waits for more, and returns 0. It leaves
// the piece in the buffer.
//
// This, `pass_label` and `each_part` are inline for speed, since a piece may be a single byte.
inline fn Walk.step<E>(
  edit self,
  edit input: io.Reader,
  offset: Size,
  handle: fn(Part) fails E,
) -> Size? {
  spec interval = old @splitter.interval
  spec unread_at = (old input).position() + offset

  proved require @is_sound(@splitter.interval, @end)

  claim never uses files except [files.read, handle]
  claim input.name == (old input).name and input.end == (old input).end
  claim input.position() == (old input).position()
  claim if succeeds { @is_sound(interval, old @end) and @start == old @start }
  claim every contents: List<u8> {
    if succeeds and is_reading(old input, contents) and (old self).is_in(contents, unread_at) {
      @is_in(contents, unread_at + (result else 0))
        and (result is not none or is_all_of(@passed, contents[@start..], interval, @end))
    }
  }

  claim every contents: List<u8> {
    if fails Damage and is_reading(old input, contents) and (old self).is_in(contents, unread_at) {
      is_damaged(contents[old @start..], interval, old @end)
    }
  }

  if @position == @end or input.fill(offset + 1) <= offset {
    proof all_is_read(self)
    return none
  }

  piece = @splitter.next(input.buffered()[offset..], @end.map(at => at - @position)) else {
    handle(:pause)
    wanted = input.buffered().size + 1
    if input.fill(wanted) >= wanted { return 0 }
    proof cut_block_is_damage(old self, input.buffered()[offset..])
    fail Damage.cut_short(@position)
  }

  bytes = input.buffered()[offset..][..piece.size]
  prove every contents: List<u8> {
    if is_reading(old input, contents) and (old self).is_in(contents, unread_at) {
      (@taken + bytes).is_prefix_of(contents[@start..])
    }
  }

  match piece.content {
    :audio => {
      proof audio_is_read(old self, bytes)
      pass_on(:audio(bytes), handle, edit @passed)
      @position += bytes.size
    }
    :block => {
      proof bad_block_is_damage(old self, bytes)
      @pass_label(bytes, handle)
      proof block_is_read(old self, bytes, @passed.cues[(old self).passed.cues.size..])
    }
  }

  @taken = proof_only(@taken + bytes)
  piece.size
}

// Passes on the cues that lead to a block's label from the one before it.
inline fn Walk.pass_label<E>(edit self, block: [u8], handle: fn(Part) fails E) {
  text = framing.block_text(block)
  if text.is_empty() { return }
  next = label.decode(text) else fail Damage.not_a_label(@position)
  changes = @showing.cues_to(next, @position)
  for i, cue in changes {
    invariant @passed.audio == old @passed.audio and @passed.cues == old @passed.cues + changes[..i]

    pass_on(:cue(cue), handle, edit @passed)
  }

  @showing = next
}

// All audio and cues go to `handle` from here, so that `passed` is a true record of them.
fn pass_on<E>(part: Part, handle: fn(Part) fails E, edit passed: ProofOnly<Passed>) {
  // A cue comes right after the audio that precedes it.
  proved require if part is :cue(cue) { cue.at == passed.audio.size }

  handle(part)
  passed = proof_only(
    match part {
      :audio(bytes) => Passed { ..passed, audio: passed.audio + bytes }
      :cue(cue) => Passed { ..passed, cues: passed.cues + [cue] }
      :pause => passed
    }
  )
}
