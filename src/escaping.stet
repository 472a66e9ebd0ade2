// Lets a title hold the characters that separate a label's parts.
//
// Other players show a label as it stands, so we escape as little as we can: a backslash, a bar,
// and a semicolon only after a quote, where it would end the label.
part proofs/escaping

import ./cues { is_printable }

fn needs_backslash(title: [u8], at: Int) -> Bool {
  require 0 <= at < title.size

  title[at] is '\\' | '|' or (title[at] == ';' and at > 0 and title[at - 1] == '\'')
}

pub fn escape(title: [u8]) -> List<u8> {
  claim result == escaped_from(title, 0)

  var out = List<u8>()
  for at, byte in title {
    if needs_backslash(title, at) { out.push('\\') }
    out.push(byte)
  }

  out
}

// The size of the longest start of `title` that takes no more than `room` bytes once it's escaped.
pub fn fitting_size(title: [u8], room: Size) -> Size {
  claim result <= title.size and result == longest_start(title, room)

  var used = 0
  for at in 0..title.size {
    invariant used == escaped_size(title[..at]) and used <= room

    used += if needs_backslash(title, at) { 2 } else { 1 }
    proof longest_start_is_longest(title, room, at + 1)
    if used > room { return at }
  }

  title.size
}

// Reads a title, up to a bar or a `';` that isn't escaped. Returns it, and the text from there on.
// A backslash before an ordinary character stands for itself, as in another program's "AC\DC".
pub fn read_title(text: [u8]) -> (List<u8>, [u8]) {
  claim result.0 == title_in(text) and result.1 == after_title(text)

  var title = List<u8>(), rest = text
  while not (rest.is_empty() or rest[0] == '|' or rest.starts_with("';")) {
    invariant title + title_in(rest) == title_in(text) and after_title(rest) == after_title(text)

    width = if rest is ['\\', '\\' | '|' | ';', ..] { 2 } else { 1 }
    title.push(rest[width - 1])
    rest = rest[width..]
  }

  (title, rest)
}

spec fn is_special(title: [u8], at: Int) -> Bool {
  title.get(at) is some('\\' | '|') or (title.get(at) == ';' and title.get(at - 1) == '\'')
}

pub spec fn escaped_from(title: [u8], at: Int) -> [u8] {
  decreases title.size - at

  byte = title.get(at) else return []
  (if is_special(title, at) { ['\\', byte] } else { [byte] }) + escaped_from(title, at + 1)
}

// How many bytes a title takes once it's escaped.
pub spec fn escaped_size(title: [u8]) -> Int {
  claim result >= title.size

  if title.is_empty() { return 0 }
  escaped_size(title[..title.size - 1]) + if is_special(title, title.size - 1) { 2 } else { 1 }
}

pub spec fn longest_start(title: [u8], room: Int) -> Int {
  claim 0 <= result <= title.size

  if title.is_empty() or escaped_size(title) <= room { return title.size }
  longest_start(title[..title.size - 1], room)
}

pub spec fn ends_title(text: [u8]) -> Bool { text is [] | ['|', ..] | ['\'', ';', ..] }

spec fn first_width(text: [u8]) -> Int {
  if text is ['\\', '\\' | '|' | ';', ..] { 2 } else { 1 }
}

pub spec fn title_in(text: [u8]) -> [u8] {
  if ends_title(text) { return [] }
  [text[first_width(text) - 1]] + title_in(text[first_width(text)..])
}

pub spec fn after_title(text: [u8]) -> [u8] {
  if ends_title(text) { text } else { after_title(text[first_width(text)..]) }
}

// Whatever a title holds, it reads back unchanged, and reading stops exactly at its end.
pub proof fn title_reads_back(title: [u8], rest: [u8]) {
  require ends_title(rest)

  claim title_in(escaped_from(title, 0) + rest) == title
  claim after_title(escaped_from(title, 0) + rest) == rest

  reads_back_from(title, 0, rest)
}
