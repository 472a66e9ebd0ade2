// Reads what follows a stream's greeting, as it arrives.
part stream/walk, proofs/stream

import io
import system
import ./cues { Cue }
import ./framing { Interval, Notice, Splitter, audio_in, notices_in, room_after }
import ./label { Label, asked_for }

// A cue's position is where its label appears. A `pause` comes before a wait for more input.
pub type Part = audio([u8]) | cue(Cue) | pause

// Each case holds the number of audio bytes before the block.
pub type Damage = cut_short(Size) | not_a_label(Size)

pub Damage is Shown {
  fn text(self) -> LogLine {
    match self {
      :cut_short(at) => "the stream ends inside the block after {at} bytes of audio"
      :not_a_label(at) => "the block after {at} bytes of audio isn't a UTF-8 StreamTitle label"
    }
  }
}

// Returns the first `count` bytes of audio, or all of it if there's less, and leaves them to be
// read again. A damaged block among them is an error, since what follows it may not be audio.
pub fn peek_audio(edit input: io.Reader, interval: Interval, count: Size) -> List<u8> {
  spec start = (old input).position()

  claim never uses files except [files.read]
  claim input.name == (old input).name
    and input.end == (old input).end
    and input.position() == start
  claim every contents: List<u8> {
    if succeeds and is_reading(old input, contents) {
      whole = audio_in(contents[start..], interval, interval)
      result == whole[..min(count, whole.size)]
    }
  }

  claim every contents: List<u8> {
    if fails Damage and is_reading(old input, contents) {
      is_damaged(contents[start..], interval, count)
    }
  }

  var walk = Walk(input, interval, count), audio = List<u8>(), seen: Size = 0
  loop {
    invariant input.name == (old input).name and input.end == (old input).end
    invariant input.position() == start
    invariant walk.is_sound(interval, count) and walk.start == start and audio == walk.passed.audio
    invariant every contents: List<u8> {
      if is_reading(old input, contents) { walk.is_in(contents, start + seen) }
    }

    size = walk.step(edit input, seen, part => if part is :audio(bytes) { audio.extend(bytes) })
    seen += size else return audio
  }
}

// For the proofs, all that has been passed on.
pub spec data Passed { audio: List<u8> = [], cues: List<Cue> = [] }

// Passes on all that follows the greeting, in order. A block that isn't a label stops it, because
// bytes have probably been lost, and then audio can no longer be told from labels.
//
// Given an `end`, it returns after that much audio, without waiting for a block that's there.
pub inline fn each_part<E>(
  edit input: io.Reader,
  interval: Interval,
  end: Size?,
  handle: fn(Part) fails E,
) -> ProofOnly<Passed> {
  spec start = (old input).position()

  require end != 0

  claim never uses files except [files.read, handle]

  // However the bytes arrive, it passes on all that they hold, and only refuses real damage.
  claim every contents: List<u8> {
    if succeeds and is_reading(old input, contents) {
      is_all_of(result, contents[start..], interval, end)
    }
  }

  claim every contents: List<u8> {
    if fails Damage and is_reading(old input, contents) {
      is_damaged(contents[start..], interval, end)
    }
  }

  var walk = Walk(input, interval, end)
  loop {
    invariant input.name == (old input).name and input.end == (old input).end
    invariant walk.is_sound(interval, end) and walk.start == start
    invariant every contents: List<u8> {
      if is_reading(old input, contents) { walk.is_in(contents, input.position()) }
    }

    size = walk.step(edit input, 0, handle) else break
    input.skip(size)
    if input.buffered().is_empty() { handle(:pause) }
  }

  walk.passed
}

// True if these are the input's bytes, as far as every read of it can tell.
pub spec fn is_reading(input: io.Reader, contents: [u8]) -> Bool {
  io.holds(input.name, contents)
    and input.end == system.no_limit
    and input.position() <= contents.size
}

// Up to the end, the audio is exactly the stream's, and so are the labels that the cues make.
spec fn is_all_of(passed: Passed, stream: [u8], interval: Int, end: Size?) -> Bool {
  opaque

  audio = audio_in(stream, interval, interval)
  not is_cut_short(stream, interval, end)
    and passed.audio == audio[..min(end else audio.size, audio.size)]
    and rebuilds(passed.cues, notices_before(stream, interval, end))
}

spec fn is_before(at: Int, end: Size?) -> Bool { end is not some(limit) or at < limit }

pub spec fn notices_before(stream: [u8], interval: Int, end: Size?) -> [Notice] {
  claim if end is none { result == notices_in(stream, interval, interval, 0) }

  notices_in(stream, interval, interval, 0).filter(notice => is_before(notice.at, end))
}

// The cues up to each label's position make that label, and each cue is at a label.
pub spec fn rebuilds(list: [Cue], notices: [Notice]) -> Bool {
  opaque

  (every notice in notices { reads_as(notice.text, asked_for(list, notice.at)) })
    and every cue in list {
      any notice in notices { notice.at == cue.at }
    }
}

// Before the end, it stops inside a block, or has one that isn't a label.
spec fn is_damaged(stream: [u8], interval: Int, end: Size?) -> Bool {
  opaque

  is_cut_short(stream, interval, end)
    or any notice in notices_before(stream, interval, end) { reads_as(notice.text, none) }
}

spec fn is_cut_short(stream: [u8], interval: Int, end: Size?) -> Bool {
  room_after(stream, interval, interval) < 0
    and is_before(audio_in(stream, interval, interval).size, end)
}

spec fn reads_as(text: [u8], found: Label?) -> Bool {
  text.size <= label.max_capacity and label.decode(text) == found
}
