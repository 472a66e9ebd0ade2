// A label's text in the stream: StreamTitle='CHAPTER | TAKE';
part of label

const opening = "StreamTitle='"
const separator = " | "
const closing = "';"

pub fn Label.encode(self) -> List<u8> {
  claim result == text_of(@chapter, @note)

  var text = concat([opening, escaping.escape(@chapter)])
  if not @note.is_empty() { text += concat([separator, escaping.escape(@note)]) }
  text.extend(closing)
  text
}

// A label's text in the stream.
pub spec fn text_of(chapter: [u8], note: [u8]) -> [u8] {
  "StreamTitle='".bytes
    + escaped_from(chapter, 0)
    + (if note.is_empty() { [] } else { " | ".bytes + escaped_from(note, 0) })
    + "';".bytes
}

// Returns none if the bytes aren't a label. Fields after the title, such as StreamUrl, are skipped.
pub fn decode(bytes: [u8]) -> Label? {
  claim if is_plain_label(bytes) {
    result is some(found)
      and found.chapter.bytes == title_in(after_opening(bytes)).trim()
      and found.note.bytes == plain_note(after_title(after_opening(bytes))).trim()
  }

  if cues.has_control_character(try bytes.utf8()) { return none }
  (chapter, after_chapter) = read_whole_title(try bytes.strip_prefix(opening))
  var note = List<u8>(), rest = after_chapter

  // Another program may have written several bars. Only the first is the separator.
  while rest.strip_prefix("|") is some(after_bar) {
    invariant if is_plain_label(bytes) {
      (rest == after_chapter and note.is_empty())
        or (after_chapter.starts_with("|")
          and rest == "';".bytes
          and note == "|".bytes + plain_note(after_chapter))
    }

    (part, after_part) = read_whole_title(after_bar)
    note += concat(["|", part])
    rest = after_part
  }

  fields = try rest.strip_prefix(closing)
  if not (fields.is_empty() or fields.ends_with(closing)) { return none }

  Label { chapter: (try chapter.utf8()).trim(), note: (try note.utf8()).trim_prefix("|").trim() }
}

// A label with at most one separator, and no other field.
spec fn is_plain_label(text: [u8]) -> Bool {
  if not (is_printable(text) and text.starts_with("StreamTitle='")) { return false }
  rest = after_title(after_opening(text))
  is_utf8(title_in(after_opening(text)))
    and is_utf8(plain_note(rest))
    and (if rest is ['|', ..] { after_title(rest[1..]) } else { rest }) == "';".bytes
}

spec fn after_opening(text: [u8]) -> [u8] { text.strip_prefix("StreamTitle='") else text }

spec fn plain_note(rest: [u8]) -> [u8] {
  if rest is ['|', ..] { title_in(rest[1..]) } else { [] }
}

// Reads a title, and returns it with the text that follows. Other programs don't escape a `';`, so
// one only ends the title if nothing comes after it, or another field does.
fn read_whole_title(text: [u8]) -> (List<u8>, [u8]) {
  claim if after_title(text) is ['|', ..] | ['\'', ';'] {
    result.0 == title_in(text) and result.1 == after_title(text)
  }

  var (title, rest) = escaping.read_title(text)
  while rest.strip_prefix(closing) is some(more) and not (more.is_empty() or starts_field(more)) {
    (part, after_part) = escaping.read_title(more)
    title += concat([closing, part])
    rest = after_part
  }

  (title, rest)
}

const name_bytes = ascii_set_where(c => c is 'a'..='z' | 'A'..='Z' | '0'..='9' | '_' | '-')

// True if the text begins with a field's name, as StreamUrl='…'; does.
fn starts_field(text: [u8]) -> Bool {
  field = text.trim_start()
  name_size = field.skip(0, name_bytes)
  name_size > 0 and field[name_size..].starts_with("='")
}

// Whatever quotes and separators its titles hold, a label reads back unchanged.
pub proof fn label_reads_back(label: Label) {
  require is_title(label.chapter), is_title(label.note)

  claim decode(label.encode()) == label

  text_is_printable(label.chapter, label.note)
  text_comes_apart(label.chapter, label.note)
  utf8_join(label.chapter, " ")
  utf8_join(" ", label.note)
}
