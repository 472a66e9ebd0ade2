// Fits a label to what a player can hold.
part of label

const ellipsis = "…"

// Shortens the titles until the label's text fits. The take gets only what the chapter leaves.
pub fn Label.fitted(self, capacity: Capacity) -> Label {
  // It fits the player, and nothing is cut that didn't have to be.
  claim text_of(result.chapter, result.note).size <= capacity
  claim if text_of(@chapter, @note).size <= capacity { result == self }
  claim if text_of(@chapter, "").size <= capacity { result.chapter == @chapter }

  claim result.titles() == @shown_in(capacity)
  claim is_whole_or_cut(result.chapter, @chapter)
  claim result.note.is_empty() or is_whole_or_cut(result.note, @note)

  // A take is only ever shown beside the whole chapter title.
  claim result.note.is_empty() or result.chapter == @chapter

  room = capacity - opening.size - closing.size
  chapter = shorten(@chapter, room)
  proof size_of_text(@chapter, "")
  if chapter != @chapter { return Label { chapter } }
  left = Size.of(room - escaping.escape(chapter).size - separator.size)
    else return Label { chapter }
  note = shorten(@note, left)

  // An ellipsis by itself says nothing, and may not fit.
  is_lost = note == ellipsis and (@note != ellipsis or left < ellipsis.size)
  if is_lost { Label { chapter } } else { Label { chapter, note } }
}

// A title that's cut keeps all the characters that fit. A take goes only if nothing but an ellipsis
// would be left of it.
pub spec fn Label.shown_in(self, capacity: Capacity) -> Titles {
  opaque

  if text_of(@chapter, @note).size <= capacity { return @titles() }
  if text_of(@chapter, "").size > capacity {
    return Titles { chapter: cut_to(@chapter, room_for_chapter(capacity)) }
  }

  cut = cut_to(@note, room_for_note(@chapter, capacity))
  Titles { chapter: @chapter.bytes, note: if cut == "…".bytes { [] } else { cut } }
}

spec fn room_for_chapter(capacity: Int) -> Int { capacity - text_of("", "").size }

spec fn room_for_note(chapter: [u8], capacity: Int) -> Int {
  capacity - text_of(chapter, "").size - " | ".size
}

// True if `shown` is the title, or its first whole code points and whole numbers and then an
// ellipsis. All that may follow the ellipsis is the whole number at the title's end.
spec fn is_whole_or_cut(shown: [u8], title: [u8]) -> Bool {
  shown == title
    or is_cut_with(shown, title, "…")
    or is_cut_with(shown, title, "…".bytes + number_of(title))
}

spec fn is_cut_with(shown: [u8], title: [u8], ending: [u8]) -> Bool {
  kept = shown.size - ending.size
  title.is_boundary(kept) and not splits_number(title, kept) and shown == title[..kept] + ending
}

// Cuts between the characters that a reader sees, so an accent stays with its letter. The title's
// number follows the ellipsis if there's room for both. The ellipsis is there even if nothing fits.
fn shorten(title: Str, room: Size) -> Text {
  claim is_whole_or_cut(result, title)
  claim result.bytes == if escaped_size(title) <= room { title.bytes } else { cut_to(title, room) }
  claim escaped_size(result) <= room or (room < "…".size and result == "…")

  if escaping.fitting_size(title, room) == title.size { return title }
  number = last_number(title)
  ending = ellipsis + if ellipsis.size + number.size <= room { number } else { "" }
  size = escaping.fitting_size(title, max(room - ending.size, 0))

  // A number's first digits would pass for all of it.
  var end = unicode.grapheme_start(title, size)
  while 0 < end < title.size and title[end - 1].is_digit() and title[end].is_digit() {
    invariant last_cut(title, size)
      == if splits_number(title, end) { last_cut(title, end - 1) } else { end }

    end = unicode.grapheme_start(title, end - 1)
  }

  proof cut_fits(title, room)
  title[..end] + ending
}

// What's shown of a title that takes more than `room` bytes.
spec fn cut_to(title: Str, room: Int) -> [u8] { kept_of(title, room) + ending_of(title, room) }

// An ellipsis, and then the title's number if both fit.
spec fn ending_of(title: [u8], room: Int) -> [u8] {
  both = "…".bytes + number_of(title)
  if both.size <= room { both } else { "…".bytes }
}

// The characters of a title that fit in `room` bytes with the ending after them.
spec fn kept_of(title: Str, room: Int) -> [u8] {
  fitting = escaping.longest_start(title, max(room - ending_of(title, room).size, 0))
  title.bytes[..last_cut(title, fitting)]
}

// The last place up to `at` where a title may be cut, which is at the start of a character and not
// inside a number. The unicode library says where a character starts.
spec fn last_cut(title: Str, at: Size) -> Size {
  claim result <= at and title.is_boundary(result) and not splits_number(title, result)
  decreases at

  start = unicode.grapheme_start(title, at)
  if splits_number(title, start) { last_cut(title, start - 1) } else { start }
}

// True if a cut here would part two of the digits 0 to 9.
spec fn splits_number(title: [u8], at: Int) -> Bool {
  title.get(at - 1) is some('0'..='9') and title.get(at) is some('0'..='9')
}

// The " 12" of "Part 12". It's empty if the title doesn't end in a number.
fn last_number(title: Str) -> Str {
  claim result.bytes == number_of(title)

  at = title.bytes.find_last_where(byte => not byte.is_digit()) else return ""
  if title[at] == ' ' and at + 1 < title.size { title[at..] } else { "" }
}

// The space and the digits that a title ends with, or nothing if it doesn't end in a number.
spec fn number_of(title: [u8]) -> [u8] {
  space = title.find_last(' ') else return []
  is_number = space + 1 < title.size and every i in space + 1..title.size { '0' <= title[i] <= '9' }
  if is_number { title[space..] } else { [] }
}

// A title's number is shown whenever there's room for it after an ellipsis. So two titles with
// different numbers never look alike then.
pub proof fn number_stays(label: Label, capacity: Capacity) {
  spec shown = label.fitted(capacity)
  spec chapter_number = number_of(label.chapter)
  spec note_number = number_of(label.note)

  claim if text_of("…".bytes + chapter_number, "").size <= capacity {
    number_of(shown.chapter) == chapter_number
  }

  claim if text_of(label.chapter, "…".bytes + note_number).size <= capacity {
    number_of(shown.note) == note_number
  }

  size_of_text(label.chapter, "")
  number_of_cut(label.chapter, room_for_chapter(capacity))
  number_of_cut(label.note, room_for_note(label.chapter, capacity))
}

// However little room there is, a title never ends in any number but its own.
pub proof fn number_is_its_own(label: Label, capacity: Capacity) {
  spec shown = label.fitted(capacity)

  claim number_of(shown.chapter).is_empty() or number_of(shown.chapter) == number_of(label.chapter)
  claim number_of(shown.note).is_empty() or number_of(shown.note) == number_of(label.note)
}

// A chapter title is shown the same, whatever take goes with it.
pub proof fn note_never_shortens_chapter(a: Label, b: Label, capacity: Capacity) {
  require a.chapter == b.chapter

  claim a.fitted(capacity).chapter == b.fitted(capacity).chapter
}

// Shortening leaves titles that read back too.
pub proof fn fitted_label_reads_back(label: Label, capacity: Capacity) {
  require is_title(label.chapter), is_title(label.note)

  claim decode(label.fitted(capacity).encode()) == label.fitted(capacity)

  fitted = label.fitted(capacity)
  cut_is_title(fitted.chapter, label.chapter)
  label_reads_back(fitted)
}
