// The steps behind the claims in escaping.stet, and behind those of the modules that use it.
part of escaping

proof fn reads_back_from(title: [u8], at: Int, rest: [u8]) {
  require 0 <= at <= title.size, ends_title(rest)

  claim title_in(escaped_from(title, at) + rest) == title[at..]
  claim after_title(escaped_from(title, at) + rest) == rest
  decreases title.size - at

  if at < title.size { reads_back_from(title, at + 1, rest) }
}

pub proof fn space_is_not_escaped(title: [u8], at: Int) {
  require 0 <= at <= title.size

  claim escaped_from(title + [' '], at) == escaped_from(title, at) + [' ']
  decreases title.size - at

  if at < title.size { space_is_not_escaped(title, at + 1) }
}

// A backslash only ever goes between two characters, so escaping leaves valid text valid.
pub proof fn stays_printable(title: [u8], at: Int) {
  require 0 <= at <= title.size, is_printable(title)

  claim is_printable(title[..at] + escaped_from(title, at))
  decreases title.size - at

  if at < title.size {
    stays_printable(title, at + 1)
    later = title[..at + 1] + escaped_from(title, at + 1)
    if is_special(title, at) {
      cues.printable_cut(later, at)
      cues.printable_join(later[..at] + ['\\'], later[at..])
    }
  }
}

pub proof fn size_is_right(title: [u8], at: Int) {
  require 0 <= at <= title.size

  claim escaped_size(title[..at]) + escaped_from(title, at).size == escaped_size(title)
  decreases title.size - at

  if at < title.size { size_is_right(title, at + 1) }
}

pub proof fn plain_end_adds_its_size(title: [u8], end: [u8]) {
  require every byte in end { byte is not '\\' | '|' | ';' }

  claim escaped_size(title + end) == escaped_size(title) + end.size
  decreases end.size

  if end.size > 0 { plain_end_adds_its_size(title, end[..end.size - 1]) }
}

// Every start up to the longest one fits, and no other does.
pub proof fn longest_start_is_longest(title: [u8], room: Int, size: Int) {
  require 0 <= size <= title.size, room >= 0

  claim (size <= longest_start(title, room)) == (escaped_size(title[..size]) <= room)
  claim escaped_size(title[..size]) <= escaped_size(title)
  decreases title.size

  if size < title.size {
    longest_start_is_longest(title[..title.size - 1], room, size)
  }
}
