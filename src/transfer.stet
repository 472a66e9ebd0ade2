// What each command does after the greeting: it reads as much of its input as is asked for, and
// writes as it goes.
import io
import ./cues { Cue, Entry }
import ./excerpt { Extent, Request }
import ./framing { Interval, audio_in, notices_in }
import ./label { Capacity }
import ./output { Step }
import ./plan { Plan }
import ./schedule { Outcome }
import ./span { Cutter, Span }
import ./stream { Passed, is_reading, rebuilds }
import ./tag
import ./weaver { Weaver }

// For the proofs, all the bytes that a command has written.
pub type Sent = ProofOnly<List<u8>>

pub data Woven { outcomes: List<Outcome>, extent: Extent?, span: ProofOnly<Span>, sent: Sent }
pub data Extracted { cues: ProofOnly<List<Cue>>, sent: Sent }

pub fn weave(
  edit input: io.Reader,
  entries: [Entry],
  request: Request,
  interval: Interval,
  capacity: Capacity,
  write: fn(Step) fails io.Error,
) -> Woven {
  spec start = (old input).position()

  claim never uses files except [files.read, write]
  claim every contents: List<u8> {
    if succeeds and is_reading(old input, contents) {
      audio = contents[start..]
      list = cues.place(entries, tag.length(audio))
      request.is_for(result.span, tag.length(audio), list)
        and result.is_for(Plan { cues: list, interval, capacity, span: result.span }, audio)
    }
  }

  // A pipe may deliver the tag's header in pieces.
  _ = input.fill(tag.header_size)
  tag_length = tag.length(input.buffered())
  list = cues.place(entries, tag_length)
  span = request.span(tag_length, list)
  spec wanted = Plan { cues: list, interval, capacity, span }

  var weaver = Weaver(interval, capacity, span), sent: Sent = proof_only([])
  for i, cue in take list {
    invariant weaver.plan() == Plan { ..wanted, cues: wanted.cues[..i] }

    weaver.add_cue(cue)
  }

  var cutter = Cutter(span)
  while not span.is_over_at(cutter.position) and input.fill(1) > 0 {
    invariant weaver.plan() == wanted and sent == weaver.written
    invariant cutter.span == span and weaver.audio == cutter.kept
    invariant input.position() == start + cutter.position
    invariant every contents: List<u8> {
      if is_reading(old input, contents) { cutter.audio.is_prefix_of(contents[start..]) }
    }

    send(weaver.weave(cutter.cut(input.buffered())), write, edit sent)
    input.skip(input.buffered().size)
    write(:pause)
  }

  prove every contents: List<u8> {
    if is_reading(old input, contents) { span.of(contents[start..]) == weaver.audio }
  }

  send(weaver.finish(), write, edit sent)
  extent = request.extent(span.start, weaver.file_position())
  Woven { outcomes: weaver.outcomes(), extent, span: proof_only(span), sent }
}

pub fn extract(
  edit input: io.Reader,
  interval: Interval,
  write: fn(Step) fails io.Error,
) -> Extracted {
  claim never uses files except [files.read, write]
  claim if succeeds {
    result.sent == result.cues.flat_map(cue => cues.line_of(cue))
  }

  claim every contents: List<u8> {
    if succeeds and is_reading(old input, contents) {
      rebuilds(result.cues, notices_in(contents[(old input).position()..], interval, interval, 0))
    }
  }

  var sent: Sent = proof_only([]), listed: ProofOnly<List<Cue>> = proof_only([])
  passed = stream.each_part(edit input, interval, none, part => {
    invariant sent == lines_of(listed)

    if part is :cue(cue) { send_cue(cue, write, edit sent, edit listed) }
    if part is :pause { write(:pause) }
  })

  prove listed == passed.cues
  Extracted { cues: proof_only(passed.cues), sent }
}

pub fn strip(edit input: io.Reader, interval: Interval, write: fn(Step) fails io.Error) -> Sent {
  claim never uses files except [files.read, write]
  claim every contents: List<u8> {
    if succeeds and is_reading(old input, contents) {
      result == audio_in(contents[(old input).position()..], interval, interval)
    }
  }

  var sent: Sent = proof_only([])
  passed = stream.each_part(edit input, interval, none, part => {
    if part is :audio(bytes) { send(bytes, write, edit sent) }
    if part is :pause { write(:pause) }
  })

  prove sent == passed.audio
  sent
}

pub fn respace(
  edit input: io.Reader,
  request: Request,
  old_interval: Interval,
  new_interval: Interval,
  capacity: Capacity,
  write: fn(Step) fails io.Error,
) -> Woven {
  claim never uses files except [files.read, write]

  // It's the same as weaving the stream's audio with cues that rebuild the stream's labels.
  claim every contents: List<u8> {
    if succeeds and is_reading(old input, contents) {
      received = contents[(old input).position()..]
      list = result.outcomes.map(outcome => outcome.cue)
      audio = audio_in(received, old_interval, old_interval)
      request.is_for(result.span, tag.length(audio), [])
        and rebuilds(list, stream.notices_before(received, old_interval, result.span.end))
        and result.is_for(
          Plan { cues: list, interval: new_interval, capacity, span: result.span },
          audio,
        )
    }
  }

  span = span_in(edit input, old_interval, request)
  var weaver = Weaver(new_interval, capacity, span), sent: Sent = proof_only([])
  _ = reweave(edit input, old_interval, edit weaver, write, edit sent)
  send(weaver.finish(), write, edit sent)
  extent = request.extent(span.start, weaver.file_position())
  Woven { outcomes: weaver.outcomes(), extent, span: proof_only(span), sent }
}

// The span that's asked for of a stream's audio. It leaves the stream to be read again.
fn span_in(edit input: io.Reader, interval: Interval, request: Request) -> Span {
  spec start = (old input).position()

  claim never uses files except [files.read]
  claim input.name == (old input).name
    and input.end == (old input).end
    and input.position() == start
  claim every contents: List<u8> {
    if succeeds and is_reading(old input, contents) {
      request.is_for(result, tag.length(audio_in(contents[start..], interval, interval)), [])
    }
  }

  if not request.has_time() { return request.span(0) }
  request.span(tag.length(stream.peek_audio(edit input, interval, tag.header_size)))
}

// Gives a new weaver the stream's cues and its span of the audio, and sends what it makes of them.
// The two claims are kept apart because a proof that follows the closure is slow with the second.
fn reweave(
  edit input: io.Reader,
  interval: Interval,
  edit weaver: Weaver,
  write: fn(Step) fails io.Error,
  edit sent: Sent,
) -> ProofOnly<Passed> {
  spec empty_plan = (old weaver).plan()

  proved require weaver.schedule.cues == [] and weaver.audio == [] and sent == weaver.written

  claim never uses files except [files.read, write]
  claim if succeeds {
    weaver.plan() == Plan { ..empty_plan, cues: result.cues }
      and weaver.audio == empty_plan.span.of(result.audio)
      and sent == weaver.written
  }

  claim every contents: List<u8> {
    if succeeds and is_reading(old input, contents) {
      received = contents[(old input).position()..]
      empty_plan.span.of(result.audio) == empty_plan.span.of(audio_in(received, interval, interval))
        and rebuilds(result.cues, stream.notices_before(received, interval, empty_plan.span.end))
    }
  }

  span = weaver.schedule.span
  var cutter = Cutter(span)
  passed = stream.each_part(edit input, interval, span.end, part => {
    invariant sent == weaver.written and weaver.audio == cutter.kept

    match part {
      :audio(bytes) => send(weaver.weave(cutter.cut(bytes)), write, edit sent)
      :cue(cue) => weaver.add_cue(cue)
      :pause => write(:pause)
    }
  })

  prove cutter.audio == passed.audio and weaver.schedule.cues == passed.cues
  passed
}

// All bytes go to `write` from here, so that `sent` is a true record of them.
fn send(bytes: [u8], write: fn(Step) fails io.Error, edit sent: Sent) {
  write(:bytes(bytes))
  sent = proof_only(sent + bytes)
}

// For the proofs, `listed` is a record of the cues that have been sent.
fn send_cue(
  cue: Cue,
  write: fn(Step) fails io.Error,
  edit sent: Sent,
  edit listed: ProofOnly<List<Cue>>,
) {
  claim if succeeds { listed == old listed + [cue] }
  claim if succeeds and old sent == lines_of(old listed) { sent == lines_of(listed) }

  send(cue.line(), write, edit sent)
  listed = proof_only(listed + [cue])
}

spec fn lines_of(list: [Cue]) -> [u8] {
  opaque

  list.flat_map(cue => cues.line_of(cue))
}

// It's the stream and the report that the plan calls for, given the whole file's audio.
spec fn Woven.is_for(self, wanted: Plan, audio: [u8]) -> Bool {
  part = wanted.span.of(audio)
  @sent == wanted.stream(part)
    and wanted.is_report(@outcomes, part.size)
    and if @extent is some(extent) {
      extent.start == wanted.span.start and extent.end == extent.start + part.size and part.size > 0
    } else {
      wanted.span == Span {}
    }
}
