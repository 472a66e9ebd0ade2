// Reads what follows a stream's greeting, as it arrives.
part proofs/stream

import io
import system
import ./cues { Cue }
import ./framing { Interval, Notice, Splitter, audio_in, notices_in, room_after }
import ./label { Label, asked_for }

// A cue's position is where its label appears. A `pause` comes before a wait for more input.
pub type Part = audio([u8]) | cue(Cue) | pause

// Each case holds the number of audio bytes before the block.
pub type Damage = cut_short(Size) | not_a_label(Size)

pub Damage is Shown {
  fn text(self) -> LogLine {
    match self {
      :cut_short(at) => "the stream ends inside the block after {at} bytes of audio"
      :not_a_label(at) => "the block after {at} bytes of audio isn't a UTF-8 StreamTitle label"
    }
  }
}

// Returns the first `count` bytes of audio, or all of it if there's less, and leaves them to be
// read again. A damaged block among them is an error, since what follows it may not be audio.
pub fn peek_audio(edit input: io.Reader, interval: Interval, count: Size) -> List<u8> {
  spec start = (old input).position()

  claim never uses files except [files.read]
  claim input.name == (old input).name
    and input.end == (old input).end
    and input.position() == start
  claim every contents: List<u8> {
    if succeeds and is_reading(old input, contents) {
      whole = audio_in(contents[start..], interval, interval)
      result == whole[..min(count, whole.size)]
    }
  }

  claim every contents: List<u8> {
    if fails Damage and is_reading(old input, contents) {
      is_damaged(contents[start..], interval, count)
    }
  }

  var splitter = Splitter(interval), audio = List<u8>(), seen = 0
  spec var taken: [u8] = []
  while audio.size < count and input.fill(seen + 1) > seen {
    invariant input.position() == start and splitter.interval == interval
    invariant seen == taken.size and audio.size <= count
    invariant framing.carries(taken, audio, interval, interval, splitter.room)
    invariant every contents: List<u8> {
      if is_reading(old input, contents) { taken.is_prefix_of(contents[start..]) }
    }

    spec room = splitter.room
    piece = splitter.next(input.buffered()[seen..], count - audio.size) else {
      wanted = input.buffered().size + 1
      if input.fill(wanted) >= wanted { continue }
      proof cut_block_is_damage(audio, taken, interval, input.buffered()[seen..], count)
      fail Damage.cut_short(audio.size)
    }

    bytes = input.buffered()[seen..seen + piece.size]
    proof framing.parts_join(taken, bytes, interval, interval)
    prove every contents: List<u8> {
      if is_reading(old input, contents) { (taken + bytes).is_prefix_of(contents[start..]) }
    }

    match piece.content {
      :audio => {
        proof framing.audio_is_heard(bytes, [], interval, room)
        audio.extend(bytes)
      }
      :block => {
        text = framing.block_text(bytes)
        if not text.is_empty() and label.decode(text) is none {
          prove every contents: List<u8> {
            if is_reading(old input, contents) { is_damaged(contents[start..], interval, count) }
          } by {
            bad_block_is_damage(audio, taken, interval, bytes, contents[start..], count)
          }

          fail Damage.not_a_label(audio.size)
        }
      }
    }

    spec taken = taken + bytes
    seen += piece.size
  }

  prove every contents: List<u8> {
    if is_reading(old input, contents) {
      whole = audio_in(contents[start..], interval, interval)
      audio == whole[..min(count, whole.size)]
    }
  } by {
    framing.parts_join(taken, contents[start + seen..], interval, interval)
  }

  audio
}

// For the proofs, all that has been passed on.
pub spec data Passed { audio: List<u8> = [], cues: List<Cue> = [] }

// Passes on all that follows the greeting, in order. A block that isn't a label stops it, because
// bytes have probably been lost, and then audio can no longer be told from labels.
//
// Given an `end`, it returns after that much audio, without waiting for a block that's there.
pub fn each_part<E>(
  edit input: io.Reader,
  interval: Interval,
  end: Size?,
  handle: fn(Part) fails E,
) -> ProofOnly<Passed> {
  spec start = (old input).position()

  require end != 0

  claim never uses files except [files.read, handle]

  // However the bytes arrive, it passes on all that they hold, and only refuses real damage.
  claim every contents: List<u8> {
    if succeeds and is_reading(old input, contents) {
      is_all_of(result, contents[start..], interval, end)
    }
  }

  claim every contents: List<u8> {
    if fails Damage and is_reading(old input, contents) {
      is_damaged(contents[start..], interval, end)
    }
  }

  var splitter = Splitter(interval), showing = Label {}, position: Size = 0
  var passed: ProofOnly<Passed> = proof_only(Passed {})
  spec var taken: [u8] = []
  proof nothing_is_read(interval)
  while position != end and input.fill(1) > 0 {
    invariant input.name == (old input).name and input.end == (old input).end
    invariant splitter.interval == interval and position == passed.audio.size
    invariant input.position() == start + taken.size
    invariant every contents: List<u8> {
      if is_reading(old input, contents) { taken.is_prefix_of(contents[start..]) }
    }

    invariant has_read(passed, taken, interval, splitter.room, showing)
    invariant is_before(position - 1, end) and is_before(position + splitter.room - interval, end)

    spec room = splitter.room
    piece = splitter.next(input.buffered(), end.map(at => at - position)) else {
      handle(:pause)
      wanted = input.buffered().size + 1
      if input.fill(wanted) >= wanted { continue }
      proof cut_block_is_damage(passed.audio, taken, interval, input.buffered(), end)
      prove every contents: List<u8> {
        if is_reading(old input, contents) { contents[start..] == taken + input.buffered() }
      }

      fail Damage.cut_short(position)
    }

    bytes = input.buffered()[..piece.size]
    match piece.content {
      :audio => {
        proof audio_is_read(passed, taken, interval, room, showing, bytes)
        pass_on(:audio(bytes), handle, edit passed)
        position += bytes.size
      }
      :block => {
        text = framing.block_text(bytes)
        proof if text.is_empty() { block_is_read(passed, taken, interval, showing, bytes, []) }
        if not text.is_empty() {
          next = label.decode(text) else {
            prove every contents: List<u8> {
              if is_reading(old input, contents) { is_damaged(contents[start..], interval, end) }
            } by {
              bad_block_is_damage(passed.audio, taken, interval, bytes, contents[start..], end)
            }

            fail Damage.not_a_label(position)
          }

          changes = showing.cues_to(next, position)
          proof block_is_read(passed, taken, interval, showing, bytes, changes)
          spec earlier = passed
          for i, cue in changes {
            invariant passed.audio == earlier.audio and passed.cues == earlier.cues + changes[..i]

            pass_on(:cue(cue), handle, edit passed)
          }

          showing = next
        }
      }
    }

    spec taken = taken + bytes
    input.skip(piece.size)
    if input.buffered().is_empty() { handle(:pause) }
  }

  prove every contents: List<u8> {
    if is_reading(old input, contents) { is_all_of(passed, contents[start..], interval, end) }
  } by {
    all_is_read(passed, taken, interval, splitter.room, showing, contents[start..], end)
  }

  passed
}

// All audio and cues go to `handle` from here, so that `passed` is a true record of them.
fn pass_on<E>(part: Part, handle: fn(Part) fails E, edit passed: ProofOnly<Passed>) {
  // A cue comes right after the audio that precedes it.
  proved require if part is :cue(cue) { cue.at == passed.audio.size }

  handle(part)
  passed = proof_only(
    match part {
      :audio(bytes) => Passed { ..passed, audio: passed.audio + bytes }
      :cue(cue) => Passed { ..passed, cues: passed.cues + [cue] }
      :pause => passed
    }
  )
}

// True if these are the input's bytes, as far as every read of it can tell.
pub spec fn is_reading(input: io.Reader, contents: [u8]) -> Bool {
  io.holds(input.name, contents)
    and input.end == system.no_limit
    and input.position() <= contents.size
}

// Up to the end, the audio is exactly the stream's, and so are the labels that the cues make.
spec fn is_all_of(passed: Passed, stream: [u8], interval: Int, end: Size?) -> Bool {
  opaque

  audio = audio_in(stream, interval, interval)
  not is_cut_short(stream, interval, end)
    and passed.audio == audio[..min(end else audio.size, audio.size)]
    and rebuilds(passed.cues, notices_before(stream, interval, end))
}

spec fn is_before(at: Int, end: Size?) -> Bool { end is not some(limit) or at < limit }

pub spec fn notices_before(stream: [u8], interval: Int, end: Size?) -> [Notice] {
  claim if end is none { result == notices_in(stream, interval, interval, 0) }

  notices_in(stream, interval, interval, 0).filter(notice => is_before(notice.at, end))
}

// The cues up to each label's position make that label, and each cue is at a label.
pub spec fn rebuilds(list: [Cue], notices: [Notice]) -> Bool {
  (every notice in notices { reads_as(notice.text, asked_for(list, notice.at)) })
    and every cue in list {
      any notice in notices { notice.at == cue.at }
    }
}

// Before the end, it stops inside a block, or has one that isn't a label.
spec fn is_damaged(stream: [u8], interval: Int, end: Size?) -> Bool {
  opaque

  is_cut_short(stream, interval, end)
    or any notice in notices_before(stream, interval, end) { reads_as(notice.text, none) }
}

spec fn is_cut_short(stream: [u8], interval: Int, end: Size?) -> Bool {
  room_after(stream, interval, interval) < 0
    and is_before(audio_in(stream, interval, interval).size, end)
}

spec fn reads_as(text: [u8], found: Label?) -> Bool {
  text.size <= label.max_capacity and label.decode(text) == found
}
