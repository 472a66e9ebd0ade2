// Builders that the tests share.
import ./cues { Cue }

pub fn chapter(at: Size, title: Str) -> Cue { Cue { at, kind: :chapter, title } }
pub fn note(at: Size, title: Str) -> Cue { Cue { at, kind: :note, title } }

// Generated titles are made of these. A reader sees each as one character.
pub table Glyph | text: Str {
  letter        | "a"
  digit         | "7"
  space         | " "
  tab           | "\t"
  quote         | "'"
  double_quote  | "\""
  semicolon     | ";"
  bar           | "|"
  backslash     | "\\"
  equals        | "="
  hash          | "#"
  ellipsis      | "…"
  kanji         | "章"
  accented      | "e\u{301}"
  flag          | "🇮🇸"
  family        | "👩\u{200d}👩\u{200d}👧"
}

pub fn title_of(glyphs: [Glyph]) -> Text { glyphs.map(glyph => glyph.text).join("").trim() }
