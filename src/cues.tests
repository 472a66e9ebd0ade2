import unicode
import ./samples { Glyph, chapter, note, title_of }

fn cues_in(list: [u8], rate: Bitrate? = none, tag_length: Size = 0) -> List<Cue> {
  place(parse(list, rate), tag_length)
}

test "comments, blank lines, CR LF and a byte-order mark are skipped" {
  expect cues_in("\u{feff}# Proof 3\r\n\r\n  0\tchapter  One  # two \r\n9 take")
    == [chapter(0, "One  # two"), note(9, "")]
  expect cues_in("") == []
}

test "times and byte positions can be mixed" {
  expect cues_in("0:01.5 take b\n100 take a", 128) == [note(100, "a"), note(24_000, "b")]
}

test "cues are sorted, with chapters first at a tie" {
  expect cues_in("5 take z\n5 take y\n5 chapter B\n0 chapter A")
    == [chapter(0, "A"), chapter(5, "B"), note(5, "z"), note(5, "y")]
}

test "a tag moves only the times, and ties are settled where they end up" {
  expect cues_in("0:00 take y\n16 take z\n0:00 chapter B\n12 chapter A", 8, tag_length: 16)
    == [chapter(12, "A"), chapter(16, "B"), note(16, "y"), note(16, "z")]
}

test "a time that the tag pushes past the largest position names its line" {
  list = "0 chapter A\n1200959900632:07.926 take a"
  expect cues_in(list, 8, tag_length: 10) == [chapter(0, "A"), note(1 << 56, "a")]
  expect cues_in(list, 8, tag_length: 11) fails BadCue { line_number: 2, problem: :too_far }
}

test "a mistake names its line" {
  expect parse("\n0 chapter A\n5 verse B") fails BadCue { line_number: 3, problem: :bad_kind }
  expect parse("5") fails BadCue { problem: :bad_kind, .. }
  expect parse("{each("-1", "1.5", "x")} take a") fails BadCue { problem: :bad_position, .. }
  expect parse("9223372036854775807 take a") fails BadCue { problem: :too_far, .. }
  expect parse("150000000000:00 take a", 128) fails BadCue { problem: :too_far, .. }
  expect parse("0:01 take a") fails BadCue { problem: :no_bitrate, .. }
  expect parse(concat(["0 take ", [0xff]])) fails BadCue { problem: :not_utf8, .. }
  expect parse("0 take a{each("\u{0}", "\r", "\u{1b}", "\u{9b}")}b") fails BadCue {
    problem: :control_character,
    ..,
  }
}

test "a list whose lines end in CR isn't taken for one long comment" {
  expect parse("# Proof 3\r0 chapter A\r9 take 1\r") fails BadCue {
    line_number: 1,
    problem: :control_character,
  }
}

table Ending   | text: Str {
  lf           | "\n"
  cr_lf        | "\r\n"
  cr           | "\r"
  vertical_tab | "\u{b}"
  form_feed    | "\u{c}"
  next_line    | "\u{85}"
}

// A line without a kind is a comment.
test "a list with odd line endings is read in full or refused" (lines: List<(Kind?, Ending)>) {
  var list = "", expected = List<Cue>()
  for at, (line_kind, ending) in lines {
    if line_kind is some(kind) {
      expected.push(Cue { at, kind, title: "A" })
      list += "{at} {kind.word} A{ending.text}"
    } else {
      list += "# A{ending.text}"
    }
  }

  found = cues_in(list) catch refusal {
    expect refusal.problem is :control_character
    expect lines.any(((_, ending)) => ending is not :lf | :cr_lf)
    return
  }

  expect found == expected
}

// Whatever ends a line anywhere is in one of these three of Unicode's categories.
test "a comment is refused exactly if it holds a character that might end a line" {
  var wrong = List<Int>()
  for code in 0..=0x10ffff {
    c = Char.of(u32(code)) else continue
    if c is '\t' | '\n' { continue }
    might_end = unicode.category(c) is :control | :line_separator | :paragraph_separator
    if is_refused_in_comment(c) != might_end { wrong.push(code) }
  }

  expect wrong == []
}

// The comment is in Latin-1 up to the character, which mustn't hide it.
fn is_refused_in_comment(c: Char) -> Bool {
  _ = parse(concat(["\n# Caf", [0xe9], "{c}0 chapter A"])) catch refusal {
    expect refusal.line_number == 2
    return true
  }

  false
}

test "a comment needn't be UTF-8" {
  expect cues_in(concat(["#\tCaf", [0xe9, 0x85], "\n0 chapter A"])) == [chapter(0, "A")]
}

test "a cue's line reads back" (at: Size, kind: Kind, glyphs: List<Glyph>) {
  cue = Cue { at, kind, title: title_of(glyphs) }
  expect cues_in(cue.line()) == [cue]
}
