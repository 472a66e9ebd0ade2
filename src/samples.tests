// The builders and generated values that the tests share.
import ./cues { Cue }

pub fn chapter(at: Size, title: Str) -> Cue { Cue { at, kind: :chapter, title } }
pub fn note(at: Size, title: Str) -> Cue { Cue { at, kind: :note, title } }

// These are kept small, so that generated cues, blocks and pieces of input often meet.
pub type SmallInterval = Int where 1 <= it <= 6
pub type SmallPosition = Int where 0 <= it <= 20
pub type SmallCount = Int where 0 <= it <= 20
pub type PieceSize = Int where 1 <= it <= 6

// Generated titles are made of these. A reader sees each as one character.
pub table Glyph | text: Str {
  letter        | "a"
  digit         | "7"
  space         | " "
  tab           | "\t"
  quote         | "'"
  double_quote  | "\""
  semicolon     | ";"
  bar           | "|"
  backslash     | "\\"
  equals        | "="
  hash          | "#"
  ellipsis      | "…"
  kanji         | "章"
  accented      | "e\u{301}"
  flag          | "🇮🇸"
  family        | "👩\u{200d}👩\u{200d}👧"
}

pub fn title_of(glyphs: [Glyph]) -> Text { glyphs.map(glyph => glyph.text).join("").trim() }
