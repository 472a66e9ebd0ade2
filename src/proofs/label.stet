// The steps behind the claims in src/label/.
part of label

// For label/text.stet

proof fn size_of_text(chapter: [u8], note: [u8]) {
  claim text_of(chapter, note).size
    == "StreamTitle='';".size
      + escaped_size(chapter)
      + if note.is_empty() { 0 } else { " | ".size + escaped_size(note) }

  escaping.size_is_right(chapter, 0)
}

proof fn text_is_printable(chapter: [u8], note: [u8]) {
  require is_printable(chapter), is_printable(note)

  claim is_printable(text_of(chapter, note))

  // Each part is printable, and joining them keeps that.
  escaping.stays_printable(chapter, 0)
  escaping.stays_printable(note, 0)
  prove is_printable("StreamTitle='") and is_printable(" | ") and is_printable("';")
  cues.printable_join(" | ", escaped_from(note, 0))
}

// The spaces around the separator are read as part of the titles.
proof fn text_comes_apart(chapter: [u8], note: [u8]) {
  spec body = after_opening(text_of(chapter, note))
  spec rest = after_title(body)

  claim text_of(chapter, note).starts_with("StreamTitle='")
  claim if note.is_empty() {
    title_in(body) == chapter and rest == "';".bytes
  } else {
    title_in(body) == chapter + [' ']
      and rest is ['|', ..]
      and title_in(rest[1..]) == [' '] + note
      and after_title(rest[1..]) == "';".bytes
  }

  if note.is_empty() {
    escaping.title_reads_back(chapter, "';")
  } else {
    second = escaped_from(note, 0) + "';".bytes
    tail = ['|', ' '] + second
    escaping.space_is_not_escaped(chapter, 0)
    escaping.title_reads_back(chapter + [' '], tail)
    escaping.title_reads_back(note, "';")
  }
}

// For label/changes.stet

pub proof fn asked_for_by_first(list: [Cue], position: Int, count: Int) {
  require 0 <= count <= list.size, every i, cue in list { (i < count) == (cue.at <= position) }

  claim asked_for(list, position) == Label {}.after(list[..count])
}

// For label/shortening.stet

pub proof fn shown_text_fits(label: Label, capacity: Capacity) {
  spec shown = label.shown_in(capacity)

  claim text_of(shown.chapter, shown.note).size <= capacity

  size_of_text(shown.chapter, shown.note)
  cut_fits(label.chapter, room_for_chapter(capacity))
  cut_fits(label.note, room_for_note(label.chapter, capacity))
}

proof fn cut_fits(title: Str, room: Int) {
  spec kept = kept_of(title, room)
  spec ending = ending_of(title, room)

  claim escaped_size(cut_to(title, room)) <= max(room, "…".size)
  claim room > "…".size or cut_to(title, room) == "…".bytes

  escaping.longest_start_is_longest(title, max(room - ending.size, 0), kept.size)
  escaping.plain_end_adds_its_size(kept, ending)
}

proof fn number_of_cut(title: Str, room: Int) {
  spec cut = cut_to(title, room)
  spec number = number_of(title)

  claim number_of(cut) == if "…".size + number.size <= room { number } else { [] }
}

proof fn cut_is_title(shown: [u8], title: [u8]) {
  require is_whole_or_cut(shown, title), is_title(title)

  claim is_title(shown)

  if shown != title {
    number = if is_cut_with(shown, title, "…") { [] } else { number_of(title) }
    kept = shown.size - "…".size - number.size
    cues.printable_cut(title, title.size - number.size)
    cues.printable_join(title[..kept], "…".bytes + number)
  }
}
