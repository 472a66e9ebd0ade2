// What each command does after the greeting: it reads its input to the end, and writes as it goes.
import io
import ./cues { Cue, Entry }
import ./framing { Interval, audio_in, notices_in }
import ./label { Capacity }
import ./plan { Plan }
import ./schedule { Outcome }
import ./span { Span }
import ./stream { is_reading, rebuilds }
import ./tag
import ./weaver { Weaver }

// For the proofs, all the bytes that a command has written.
pub type Sent = ProofOnly<List<u8>>

pub data Woven { outcomes: List<Outcome>, sent: Sent }
pub data Extracted { cues: ProofOnly<List<Cue>>, sent: Sent }

pub fn weave(
  edit input: io.Reader,
  entries: [Entry],
  interval: Interval,
  capacity: Capacity,
  write: fn([u8]) fails io.Error,
) -> Woven {
  spec start = (old input).position()

  claim never uses files except [files.read, write]
  claim every contents: List<u8> {
    if succeeds and is_reading(old input, contents) {
      audio = contents[start..]
      result.is_for(
        Plan { cues: cues.place(entries, tag.length(audio)), interval, capacity, span: Span {} },
        audio,
      )
    }
  }

  // A pipe may deliver the tag's header in pieces.
  _ = input.fill(tag.header_size)
  list = cues.place(entries, tag.length(input.buffered()))
  spec wanted = Plan { cues: list, interval, capacity, span: Span {} }

  var weaver = Weaver(interval, capacity), sent: Sent = proof_only([])
  for i, cue in take list {
    invariant weaver.plan() == Plan { ..wanted, cues: wanted.cues[..i] }

    weaver.add_cue(cue)
  }

  while input.fill(1) > 0 {
    invariant weaver.plan() == wanted and sent == weaver.written
    invariant input.position() == start + weaver.audio.size
    invariant every contents: List<u8> {
      if is_reading(old input, contents) { weaver.audio.is_prefix_of(contents[start..]) }
    }

    send(weaver.weave(input.buffered()), write, edit sent)
    input.skip(input.buffered().size)
  }

  prove every contents: List<u8> {
    if is_reading(old input, contents) { contents[start..] == weaver.audio }
  }

  send(weaver.finish(), write, edit sent)
  Woven { outcomes: weaver.outcomes(), sent }
}

pub fn extract(
  edit input: io.Reader,
  interval: Interval,
  write: fn([u8]) fails io.Error,
) -> Extracted {
  claim never uses files except [files.read, write]
  claim if succeeds {
    result.sent == result.cues.flat_map(cue => cues.line_of(cue))
  }

  claim every contents: List<u8> {
    if succeeds and is_reading(old input, contents) {
      rebuilds(result.cues, notices_in(contents[(old input).position()..], interval, interval, 0))
    }
  }

  var sent: Sent = proof_only([])
  passed = stream.each_part(edit input, interval, part => {
    if part is :cue(cue) { send(cue.line(), write, edit sent) }
  })

  Extracted { cues: proof_only(passed.cues), sent }
}

pub fn strip(edit input: io.Reader, interval: Interval, write: fn([u8]) fails io.Error) -> Sent {
  claim never uses files except [files.read, write]
  claim every contents: List<u8> {
    if succeeds and is_reading(old input, contents) {
      result == audio_in(contents[(old input).position()..], interval, interval)
    }
  }

  var sent: Sent = proof_only([])
  passed = stream.each_part(edit input, interval, part => {
    if part is :audio(bytes) { send(bytes, write, edit sent) }
  })

  prove sent == passed.audio
  sent
}

// `from` is the interval of the stream that's read, and `to` of the one that's written.
pub fn respace(
  edit input: io.Reader,
  from: Interval,
  to: Interval,
  capacity: Capacity,
  write: fn([u8]) fails io.Error,
) -> Woven {
  claim never uses files except [files.read, write]

  // It's the same as weaving the stream's audio with cues that rebuild the stream's labels.
  claim every contents: List<u8> {
    if succeeds and is_reading(old input, contents) {
      received = contents[(old input).position()..]
      list = result.outcomes.map(outcome => outcome.cue)
      rebuilds(list, notices_in(received, from, from, 0))
        and result.is_for(
          Plan { cues: list, interval: to, capacity, span: Span {} },
          audio_in(received, from, from),
        )
    }
  }

  var weaver = Weaver(to, capacity), sent: Sent = proof_only([])
  passed = stream.each_part(edit input, from, part => {
    invariant sent == weaver.written

    match part {
      :audio(bytes) => send(weaver.weave(bytes), write, edit sent)
      :cue(cue) => weaver.add_cue(cue)
    }
  })

  prove weaver.audio == passed.audio and weaver.schedule.cues == passed.cues
  send(weaver.finish(), write, edit sent)
  Woven { outcomes: weaver.outcomes(), sent }
}

// Every call of `write` is made here, so that `sent` is a true record of them.
fn send(bytes: [u8], write: fn([u8]) fails io.Error, edit sent: Sent) {
  write(bytes)
  sent = proof_only(sent + bytes)
}

// It's the stream and the report that the plan calls for.
spec fn Woven.is_for(self, wanted: Plan, audio: [u8]) -> Bool {
  @sent == wanted.stream(audio) and wanted.is_report(@outcomes, audio.size)
}
