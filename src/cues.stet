// The cue list: a line such as "1:30 chapter The Pool of Tears" for each cue.
import ./bitrate { Bitrate }

// `take` is a reserved word in Stet, so throughout the code a take is a `note`, from SPEC.md's
// "take notes".
pub table Kind | word: Str {
  chapter      | "chapter"
  note         | "take"
}

// `at` is the number of audio bytes that come before the cue.
pub data Cue { at: Size, kind: Kind, title: Text }

// A time is held as the bytes that have played by then, which don't include the audio's leading
// tag.
pub type Position = from_start(Size) | after_tag(Size)

pub spec fn Position.in_file(self, tag_length: Int) -> Int {
  match self {
    :from_start(count) => count
    :after_tag(count) => tag_length + count
  }
}

// Where it is in the file, or none if the tag takes it too far.
pub fn Position.place(self, tag_length: Size) -> Size? {
  match self {
    :from_start(count) => count
    :after_tag(count) => Size.of(tag_length + count)
  }
}

// A cue as its line gives it, before the audio has been seen.
pub data Entry { line_number: Int, position: Position, kind: Kind, title: Text }

pub table Problem   | message: LogLine {
  not_utf8          | "it isn't UTF-8"
  control_character | "it has a control character"
  line_separator    | "it's a comment with a line or paragraph separator"
  bad_position      | "expected a byte position such as 48000, or a time such as 1:02:03.5"
  too_far           | "the position is too large"
  no_bitrate        | "a time needs --bitrate"
  bad_kind          | "expected \"chapter\" or \"take\" after the position"
}

pub data BadCue { line_number: Int, problem: Problem }

pub BadCue is Shown {
  fn text(self) -> LogLine { "line {@line_number} of the cue list: {@problem.message}" }
}

// Returns the entries in the order of their lines.
pub fn parse(list: [u8], rate: Bitrate? = none) -> List<Entry> {
  claim if succeeds {
    every entry in result { is_title(entry.title) }
  }

  var found = List<Entry>(), line_number = 0
  for bytes in (list.strip_prefix("\u{feff}") else list).split('\n') {
    line_number += 1
    parsed = parse_line(bytes.trim(), line_number, rate) catch problem {
      fail BadCue { line_number, problem }
    }

    if take parsed is some(entry) { found.push(entry) }
  }

  found
}

// Returns the cues in playing order. At one position, chapters come before takes, so that a take
// belongs to the chapter that starts with it. Other ties keep the order of their lines.
pub fn place(entries: [Entry], tag_length: Size) -> List<Cue> {
  // Each entry gives one cue. A time moves by the tag's length, and a byte position stays.
  claim if succeeds {
    is_permutation(
      result.map(cue => (Int(cue.at), cue.kind, cue.title)),
      entries.map(entry => (entry.position.in_file(tag_length), entry.kind, entry.title)),
    )
  }

  claim if succeeds and every entry in entries { is_title(entry.title) } {
    every cue in result { is_title(cue.title) }
  }

  claim if succeeds {
    every i in 1..result.size {
      (first, second) = (result[i - 1], result[i])
      first.at < second.at
        or (first.at == second.at and not (first.kind is :note and second.kind is :chapter))
    }
  }

  var placed = entries.map(entry => entry.cue(tag_length))
  placed.sort_by(cue => (cue.at, cue.kind is :note))
  placed
}

fn Entry.cue(self, tag_length: Size) -> Cue {
  at = @position.place(tag_length) else fail BadCue { line_number: @line_number, problem: :too_far }
  Cue { at, kind: @kind, title: @title }
}

// Returns none for a blank line or a comment.
fn parse_line(bytes: [u8], line_number: Int, rate: Bitrate?) -> Entry? {
  proved require bytes.is_empty() or not bytes[bytes.size - 1].is_space()
  claim if succeeds and result is some(entry) { is_title(entry.title) }

  if bytes.is_empty() { return none }
  if bytes.starts_with("#") {
    check_comment(bytes)
    return none
  }

  line = bytes.utf8() else fail Problem.not_utf8
  if has_control_character(line) { fail Problem.control_character }
  (when, rest) = first_word(line)
  (word, title) = first_word(rest)
  proof printable_cut(line, line.size - title.size)
  position = parse_position(when, rate)
  kind = Kind.all.first_where(kind => kind.word == word) else fail Problem.bad_kind
  Entry { line_number, position, kind, title }
}

// Refuses whatever may be another system's line ending, since cues could be hidden after it.
fn check_comment(line: [u8]) {
  if has_control_character(line.utf8_lossy()) { fail Problem.control_character }
  if line.contains("\u{2028}") or line.contains("\u{2029}") { fail Problem.line_separator }
}

const blank = ascii_set(" \t")

fn first_word(text: Str) -> (Str, Str) {
  claim result.1.size <= text.size and result.1.bytes == text.bytes[text.size - result.1.size..]
  claim result.1.is_empty() or not result.1[0].is_space()

  end = text.find_in(blank) else text.size
  (text[..end], text[end..].trim_start())
}

pub fn parse_position(text: Str, rate: Bitrate?) -> Position {
  // A time counts from the tag's end, and has been reached by its position.
  claim if succeeds and bitrate.parse_time(text) is some(asked) {
    rate is some(known)
      and result is :after_tag(count)
      and count * 8000 >= asked.units * known.units
  }

  if text.parse_digits(10) is some(count) {
    return :from_start(Size.of(count) else fail Problem.too_far)
  }

  time = bitrate.parse_time(text) else fail Problem.bad_position
  played = bitrate.position_at(time, rate else fail Problem.no_bitrate) else fail Problem.too_far
  :after_tag(played)
}

// A title can't have one, since it could end a line or pass for padding. Tabs are allowed.
pub fn has_control_character(text: Str) -> Bool {
  claim result == not is_printable(text)

  prove text.char_list().map(c => Int(u32(c))) == utf8_chars(text)
  text.chars.any(c => c != '\t' and (c < ' ' or '\u{7f}' <= c <= '\u{9f}'))
}

pub fn Cue.line(self) -> Text {
  claim result.bytes == line_of(self)

  if @title.is_empty() { "{@at} {@kind.word}\n" } else { "{@at} {@kind.word} {@title}\n" }
}

pub spec fn line_of(cue: Cue) -> [u8] {
  signed_decimal(cue.at)
    + (if cue.kind is :chapter { " chapter".bytes } else { " take".bytes })
    + (if cue.title.is_empty() { [] } else { [' '] + cue.title.bytes })
    + ['\n']
}

// What a cue list can give as a title.
pub spec fn is_title(text: [u8]) -> Bool { is_printable(text) and text.trim() == text }

pub spec fn is_printable(text: [u8]) -> Bool {
  is_utf8(text) and every c in utf8_chars(text) { c == 9 or 0x20 <= c < 0x7f or c >= 0xa0 }
}

pub proof fn printable_join(first: [u8], second: [u8]) {
  require is_printable(first), is_printable(second)

  claim is_printable(first + second)
}

pub proof fn printable_cut(text: [u8], at: Int) {
  require is_printable(text), text.is_boundary(at)

  claim is_printable(text[..at]) and is_printable(text[at..])

  utf8_chars_cut(text, at)
}
