// Which part of the audio the command line asks for, and why that may be refused.
import ./bitrate { Bitrate }
import ./cues { Position }
import ./span { Span }

// What's asked for, before the audio has been seen.
pub type Request = everything | between(from: Position, to: Position?)

// The bytes of the whole file that an excerpt really holds.
pub data Extent { start: Size, end: Size }

pub table Bound | option: LogLine {
  from          | "--from"
  to            | "--to"
}

pub type Refusal = bad_position(Bound, cues.Problem) | ends_too_soon | starts_too_late(Size)

pub Refusal is Shown {
  fn text(self) -> LogLine {
    match self {
      :bad_position(bound, :no_bitrate) =>
        "{bound.option}: a time needs a bitrate, from weave's --bitrate or a stream's icy-br"
      :bad_position(bound, problem) => "{bound.option}: {problem.message}"
      :ends_too_soon => "the excerpt has no audio, since its end isn't after its start"
      :starts_too_late(start) =>
        "the excerpt has no audio, since the audio doesn't go past its start at {start}"
    }
  }
}

// Reads --from and --to.
pub fn between(from: Str?, to: Str?, rate: Bitrate?) -> Request {
  if from is none and to is none { return :everything }
  start = Bound.from.parse(from else "0", rate)
  end = Bound.to.parse(to else return :between(start, none), rate)

  // Two positions of one kind can be compared without waiting for the tag.
  if (start, end) is (:from_start(first), :from_start(last))
      | (:after_tag(first), :after_tag(last)) {
    if last <= first { fail Refusal.ends_too_soon }
  }

  :between(start, end)
}

fn Bound.parse(self, text: Str, rate: Bitrate?) -> Position {
  cues.parse_position(text, rate) catch problem { fail Refusal.bad_position(self, problem) }
}

fn Bound.place(self, position: Position, tag_length: Size) -> Size {
  position.place(tag_length) else fail Refusal.bad_position(self, :too_far)
}

pub fn Request.span(self, tag_length: Size) -> Span {
  claim if succeeds { @is_for(result, tag_length) }

  match self {
    :everything => Span {}
    :between(from, to) => {
      start = Bound.from.place(from, tag_length)
      end = Bound.to.place(to else return Span { start }, tag_length)
      if end <= start { fail Refusal.ends_too_soon }
      Span { start, end }
    }
  }
}

// What to report once the audio from `start` to `end` has been sent. Only an excerpt needs some.
pub fn Request.extent(self, start: Size, end: Size) -> Extent? {
  if self is :everything { return none }
  if end <= start { fail Refusal.starts_too_late(start) }
  Extent { start, end }
}

// True if this is the span that's asked for.
pub spec fn Request.is_for(self, span: Span, tag_length: Int) -> Bool {
  match self {
    :everything => span.start == 0 and span.end is none
    :between(from, none) => span.start == from.in_file(tag_length) and span.end is none
    :between(from, some(to)) => span.start == from.in_file(tag_length)
      and span.end is some(end)
      and end == to.in_file(tag_length)
  }
}
