// What a player shows, and its text in the stream: StreamTitle='CHAPTER | TAKE';
part proofs/label

import unicode
import ./cues { Cue, Kind, is_printable, is_title }
import ./escaping { after_title, escaped_from, escaped_size, title_in }

// `note` is the take's title. Either title may be empty.
pub data Label { chapter: Text = "", note: Text = "" }

// The most bytes of label text that a listener's player can hold.
pub type Capacity = Int
  where 32 <= it <= max_capacity and it % 16 == 0, "has to be a multiple of 16 from 32 to 4080"

pub const max_capacity = 255 * 16

const opening = "StreamTitle='"
const separator = " | "
const closing = "';"
const ellipsis = "…"

pub fn Label.encode(self) -> List<u8> {
  claim result == text_of(@chapter, @note)

  var text = concat([opening, escaping.escape(@chapter)])
  if not @note.is_empty() { text += concat([separator, escaping.escape(@note)]) }
  text.extend(closing)
  text
}

// Returns none if the bytes aren't a label. Fields after the title, such as StreamUrl, are skipped.
pub fn decode(bytes: [u8]) -> Label? {
  claim if is_plain_label(bytes) {
    result is some(found)
      and found.chapter.bytes == title_in(bytes[13..]).trim()
      and found.note.bytes == plain_note(after_title(bytes[13..])).trim()
  }

  if cues.has_control_character(try bytes.utf8()) { return none }
  (chapter, after_chapter) = read_whole_title(try bytes.strip_prefix(opening))
  var note = List<u8>(), rest = after_chapter

  // Another program may have written several bars. Only the first is the separator.
  while rest.strip_prefix("|") is some(after_bar) {
    invariant if is_plain_label(bytes) {
      (rest == after_chapter and note.is_empty())
        or (after_chapter.starts_with("|")
          and rest == "';".bytes
          and note == "|".bytes + plain_note(after_chapter))
    }

    (part, after_part) = read_whole_title(after_bar)
    note += concat(["|", part])
    rest = after_part
  }

  fields = try rest.strip_prefix(closing)
  if not (fields.is_empty() or fields.ends_with(closing)) { return none }

  Label { chapter: (try chapter.utf8()).trim(), note: (try note.utf8()).trim_prefix("|").trim() }
}

// Reads a title, and returns it with the text that follows. Other programs don't escape a `';`, so
// one only ends the title if nothing comes after it, or another field does.
fn read_whole_title(text: [u8]) -> (List<u8>, [u8]) {
  claim if after_title(text) is ['|', ..] | ['\'', ';'] {
    result.0 == title_in(text) and result.1 == after_title(text)
  }

  var (title, rest) = escaping.read_title(text)
  while rest.strip_prefix(closing) is some(more) and not (more.is_empty() or starts_field(more)) {
    (part, after_part) = escaping.read_title(more)
    title += concat([closing, part])
    rest = after_part
  }

  (title, rest)
}

const name_bytes = ascii_set_where(c => c is 'a'..='z' | 'A'..='Z' | '0'..='9' | '_' | '-')

// True if the text begins with a field's name, as StreamUrl='…'; does.
fn starts_field(text: [u8]) -> Bool {
  field = text.trim_start()
  name_size = field.skip(0, name_bytes)
  name_size > 0 and field[name_size..].starts_with("='")
}

// The fewest cues that turn this label into `next`.
pub fn Label.cues_to(self, next: Label, at: Size) -> List<Cue> {
  claim @after(result) == next
  claim every cue in result { cue.at == at }
  claim result.is_empty() == (next == self)

  // They're in the order that a cue list is sorted into, so they can be woven again.
  claim result.size <= 1
    or (result is [first, second] and first.kind is :chapter and second.kind is :note)

  var changes = List<Cue>()
  is_new_chapter = next.chapter != @chapter
  if is_new_chapter {
    changes.push(Cue { at, kind: :chapter, title: next.chapter })
  }

  is_new_note = if is_new_chapter { not next.note.is_empty() } else { next.note != @note }
  if is_new_note { changes.push(Cue { at, kind: :note, title: next.note }) }
  changes
}

// Shortens the titles until the label's text fits. The note gets only what the chapter leaves.
pub fn Label.fitted(self, capacity: Capacity) -> Label {
  // It fits the player, and nothing is cut that didn't have to be.
  claim text_of(result.chapter, result.note).size <= capacity
  claim if text_of(@chapter, @note).size <= capacity { result == self }
  claim if text_of(@chapter, "").size <= capacity { result.chapter == @chapter }

  claim result.titles() == @shown_in(capacity)
  claim is_start_of(result.chapter, @chapter)
  claim result.note.is_empty() or is_start_of(result.note, @note)

  // A note is only ever shown beside the whole chapter title.
  claim result.note.is_empty() or result.chapter == @chapter

  room = capacity - opening.size - closing.size
  chapter = shorten(@chapter, room)
  proof size_of_text(@chapter, "")
  if chapter != @chapter { return Label { chapter } }
  left = Size.of(room - escaping.escape(chapter).size - separator.size)
    else return Label { chapter }
  note = shorten(@note, left)

  // An ellipsis by itself says nothing, and may not fit.
  is_lost = note == ellipsis and (@note != ellipsis or left < ellipsis.size)
  if is_lost { Label { chapter } } else { Label { chapter, note } }
}

// Cuts between the characters that a reader sees, so an accent stays with its letter. The title's
// number follows the ellipsis if there's room for both. The ellipsis is there even if nothing fits.
fn shorten(title: Str, room: Size) -> Text {
  claim is_start_of(result, title)
  claim result.bytes == if escaped_size(title) <= room { title.bytes } else { cut_to(title, room) }
  claim escaped_size(result) <= room or (room < 3 and result == "…")

  if escaping.fitting_size(title, room) == title.size { return title }
  number = last_number(title)
  ending = ellipsis + if ellipsis.size + number.size <= room { number } else { "" }
  size = escaping.fitting_size(title, max(room - ending.size, 0))

  // A number's first digits would pass for all of it.
  var end = unicode.grapheme_start(title, size)
  while 0 < end < title.size and title[end - 1].is_digit() and title[end].is_digit() {
    invariant last_cut(title, size)
      == if splits_number(title, end) { last_cut(title, end - 1) } else { end }

    end = unicode.grapheme_start(title, end - 1)
  }

  proof cut_fits(title, room)
  title[..end] + ending
}

// The " 12" of "Part 12". It's empty if the title doesn't end in a number.
fn last_number(title: Str) -> Str {
  claim result.bytes == number_of(title)

  at = title.bytes.find_last_where(byte => not byte.is_digit()) else return ""
  if title[at] == ' ' and at + 1 < title.size { title[at..] } else { "" }
}

// What a run of cues makes of this label. A chapter clears the take, and a take keeps the chapter.
pub spec fn Label.after(self, passed: [Cue]) -> Label {
  last = passed.last() else return self
  match last.kind {
    :chapter => Label { chapter: last.title }
    :note => Label { chapter: @after(passed[..passed.size - 1]).chapter, note: last.title }
  }
}

// The label that the cues up to this position ask for, before it's fitted to a player.
pub spec fn asked_for(list: [Cue], position: Int) -> Label {
  Label {}.after(list.filter(cue => cue.at <= position))
}

// A label's text in the stream.
pub spec fn text_of(chapter: [u8], note: [u8]) -> [u8] {
  "StreamTitle='".bytes
    + escaped_from(chapter, 0)
    + (if note.is_empty() { [] } else { " | ".bytes + escaped_from(note, 0) })
    + "';".bytes
}

// A label as claims see it.
pub spec data Titles { chapter: List<u8> = [], note: List<u8> = [] }

pub spec fn Titles.of(self, kind: Kind) -> [u8] {
  if kind is :chapter { @chapter } else { @note }
}

pub spec fn Label.titles(self) -> Titles { Titles { chapter: @chapter.bytes, note: @note.bytes } }

// A title that's cut keeps all the characters that fit. A note goes only if nothing but an ellipsis
// would be left of it.
pub spec fn Label.shown_in(self, capacity: Capacity) -> Titles {
  opaque

  if text_of(@chapter, @note).size <= capacity { return @titles() }
  spare = capacity - text_of(@chapter, "").size
  if spare < 0 {
    return Titles { chapter: cut_to(@chapter, capacity - text_of("", "").size) }
  }

  cut = cut_to(@note, spare - " | ".size)
  Titles { chapter: @chapter.bytes, note: if cut == "…".bytes { [] } else { cut } }
}

// What's shown of a title that takes more than `room` bytes.
spec fn cut_to(title: Str, room: Int) -> [u8] { kept_of(title, room) + ending_of(title, room) }

// An ellipsis, and then the title's number if both fit.
spec fn ending_of(title: [u8], room: Int) -> [u8] {
  both = "…".bytes + number_of(title)
  if both.size <= room { both } else { "…".bytes }
}

// The characters of a title that fit in `room` bytes with the ending after them.
spec fn kept_of(title: Str, room: Int) -> [u8] {
  fitting = escaping.longest_start(title, max(room - ending_of(title, room).size, 0))
  title.bytes[..last_cut(title, fitting)]
}

// The space and the digits that a title ends with, or nothing if it doesn't end in a number.
spec fn number_of(title: [u8]) -> [u8] {
  space = title.find_last(' ') else return []
  is_number = space + 1 < title.size and every i in space + 1..title.size { '0' <= title[i] <= '9' }
  if is_number { title[space..] } else { [] }
}

// The last place up to `at` where a title may be cut, which is at the start of a character and not
// inside a number. The unicode library says where a character starts.
spec fn last_cut(title: Str, at: Size) -> Size {
  claim result <= at and title.is_boundary(result) and not splits_number(title, result)
  decreases at

  start = unicode.grapheme_start(title, at)
  if splits_number(title, start) { last_cut(title, start - 1) } else { start }
}

// True if a cut here would part two of the digits 0 to 9.
spec fn splits_number(title: [u8], at: Int) -> Bool {
  title.get(at - 1) is some('0'..='9') and title.get(at) is some('0'..='9')
}

// True if `shown` is the title, or its first whole code points and whole numbers and then an
// ellipsis. All that may follow the ellipsis is the whole number at the title's end.
spec fn is_start_of(shown: [u8], title: [u8]) -> Bool {
  shown == title
    or is_cut_with(shown, title, "…")
    or is_cut_with(shown, title, "…".bytes + number_of(title))
}

spec fn is_cut_with(shown: [u8], title: [u8], ending: [u8]) -> Bool {
  kept = shown.size - ending.size
  title.is_boundary(kept) and not splits_number(title, kept) and shown == title[..kept] + ending
}

// A title's number is shown whenever there's room for it after an ellipsis. So two titles with
// different numbers never look alike then.
pub proof fn number_stays(label: Label, capacity: Capacity) {
  spec shown = label.fitted(capacity)
  spec chapter_number = number_of(label.chapter)
  spec note_number = number_of(label.note)

  claim if text_of("…".bytes + chapter_number, "").size <= capacity {
    number_of(shown.chapter) == chapter_number
  }

  claim if text_of(label.chapter, "…".bytes + note_number).size <= capacity {
    number_of(shown.note) == note_number
  }

  size_of_text(label.chapter, "")
  number_of_cut(label.chapter, capacity - 15)
  number_of_cut(label.note, capacity - text_of(label.chapter, "").size - 3)
}

// However little room there is, a title never ends in any number but its own.
pub proof fn number_is_its_own(label: Label, capacity: Capacity) {
  spec shown = label.fitted(capacity)

  claim number_of(shown.chapter).is_empty() or number_of(shown.chapter) == number_of(label.chapter)
  claim number_of(shown.note).is_empty() or number_of(shown.note) == number_of(label.note)
}

// A chapter title is shown the same, whatever note goes with it.
pub proof fn note_never_shortens_chapter(a: Label, b: Label, capacity: Capacity) {
  require a.chapter == b.chapter

  claim a.fitted(capacity).chapter == b.fitted(capacity).chapter
}

// Whatever quotes and separators its titles hold, a label reads back unchanged.
pub proof fn label_reads_back(label: Label) {
  require is_title(label.chapter), is_title(label.note)

  claim decode(label.encode()) == label

  text_is_printable(label.chapter, label.note)
  text_comes_apart(label.chapter, label.note)
  utf8_join(label.chapter, " ")
  utf8_join(" ", label.note)
}

// Shortening leaves titles that read back too.
pub proof fn fitted_label_reads_back(label: Label, capacity: Capacity) {
  require is_title(label.chapter), is_title(label.note)

  claim decode(label.fitted(capacity).encode()) == label.fitted(capacity)

  fitted = label.fitted(capacity)
  start_is_title(fitted.chapter, label.chapter)
  label_reads_back(fitted)
}
