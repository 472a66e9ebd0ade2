// Which part of the audio the command line asks for, and why that may be refused.
import system
import ./bitrate { Bitrate }
import ./cues { Cue, Entry, Position }
import ./span { Span }

// What's asked for, before the audio has been seen.
pub type Request = everything | between(from: Position, to: Position?) | chapter(title: Text)

// The bytes of the whole file that an excerpt really holds.
pub data Extent { start: Size, end: Size }

pub table Bound | option: LogLine {
  from          | "--from"
  to            | "--to"
}

pub type Refusal =
  | bad_position(Bound, cues.Problem)
  | ends_too_soon
  | starts_too_late(Size)
  | no_chapter(Text)
  | several_chapters(Text)

pub Refusal is Shown {
  fn text(self) -> LogLine {
    match self {
      :bad_position(bound, :no_bitrate) =>
        "{bound.option}: a time needs a bitrate, from weave's --bitrate or a stream's icy-br"
      :bad_position(bound, problem) => "{bound.option}: {problem.message}"
      :ends_too_soon => "the excerpt has no audio, since its end isn't after its start"
      :starts_too_late(start) =>
        "the excerpt has no audio, since the audio doesn't go past its start at {start}"
      :no_chapter(title) => "no chapter cue has the title {quoted(title)}"
      :several_chapters(title) => "several chapter cues have the title {quoted(title)}"
    }
  }
}

// A log line would leave one word bare, and would escape a title's own quotes and backslashes.
fn quoted(title: Str) -> LogLine { system.unquoted_line("\"{title}\"") }

// Reads --from and --to.
pub fn between(from: Str?, to: Str?, rate: Bitrate?) -> Request {
  if from is none and to is none { return :everything }
  start = Bound.from.parse(from else "0", rate)
  end = Bound.to.parse(to else return :between(start, none), rate)

  // Two positions of one kind can be compared without waiting for the tag.
  if (start, end) is (:from_start(first), :from_start(last))
      | (:after_tag(first), :after_tag(last)) {
    if last <= first { fail Refusal.ends_too_soon }
  }

  :between(start, end)
}

// Reads --chapter.
pub fn chapter(title: Str, entries: [Entry]) -> Request {
  claim succeeds == (entries.count(entry => entry.kind is :chapter and entry.title == title) == 1)

  match entries.count(entry => entry.kind is :chapter and entry.title == title) {
    0 => fail Refusal.no_chapter(title)
    1 => :chapter(title)
    else => fail Refusal.several_chapters(title)
  }
}

fn Bound.parse(self, text: Str, rate: Bitrate?) -> Position {
  cues.parse_position(text, rate) catch problem { fail Refusal.bad_position(self, problem) }
}

fn Bound.place(self, position: Position, tag_length: Size) -> Size {
  position.place(tag_length) else fail Refusal.bad_position(self, :too_far)
}

// True if a position is a time, and so can't be placed until the tag is known.
pub fn Request.has_time(self) -> Bool {
  self is :between(:after_tag(_), _) | :between(_, some(:after_tag(_)))
}

// `list` has the cues in playing order, and only a chapter needs it.
pub fn Request.span(self, tag_length: Size, list: [Cue] = []) -> Span {
  claim if succeeds { @is_for(result, tag_length, list) }

  match self {
    :everything => Span {}
    :between(from, none) => Span { start: Bound.from.place(from, tag_length) }
    :between(from, some(to)) =>
      span_of(Bound.from.place(from, tag_length), Bound.to.place(to, tag_length))
    :chapter(title) => {
      first = list.find_where(cue => cue.kind is :chapter and cue.title == title)
        else panic("the title was found in the cue list")
      next = list[first + 1..].first_where(cue => cue.kind is :chapter)
      span_of(list[first].at, next?.at)
    }
  }
}

fn span_of(start: Size, end: Size?) -> Span {
  if end is some(at) and at <= start { fail Refusal.ends_too_soon }
  Span { start, end }
}

// What to report once the audio from `start` to `end` has been sent. Only an excerpt needs some.
pub fn Request.extent(self, start: Size, end: Size) -> Extent? {
  if self is :everything { return none }
  if end <= start { fail Refusal.starts_too_late(start) }
  Extent { start, end }
}

// True if this is the span that's asked for.
pub spec fn Request.is_for(self, span: Span, tag_length: Int, list: [Cue]) -> Bool {
  match self {
    :everything => span.start == 0 and span.end is none
    :between(from, none) => span.start == from.in_file(tag_length) and span.end is none
    :between(from, some(to)) => span.start == from.in_file(tag_length)
      and span.end is some(end)
      and end == to.in_file(tag_length)
    :chapter(title) => any i in 0..list.size {
      list[i].title == title and is_chapter(span, list, i)
    }
  }
}

// True if the span goes from the chapter cue at index `i` to the next one, or has no end if that's
// the last.
spec fn is_chapter(span: Span, list: [Cue], i: Int) -> Bool {
  require 0 <= i < list.size

  later = list[i + 1..]
  list[i].kind is :chapter
    and span.start == list[i].at
    and match later.find_where(cue => cue.kind is :chapter) {
      some(next) => span.end == later[next].at
      none => span.end is none
    }
}
