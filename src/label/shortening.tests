import ../samples { Glyph, title_of }

// A capacity of 32 leaves 17 bytes for the titles.
fn small(chapter: Str, note: Str) -> (Text, Text) {
  label = Label { chapter, note }.fitted(32)
  (label.chapter, label.note)
}

test "the note is shortened, and then left out, before the chapter loses anything" {
  expect small("Chapter 1", "tk 12") == ("Chapter 1", "tk 12")
  expect small("Chapter 1", "tk 123") == ("Chapter 1", "tk…")
  expect small("Chapter 1", "…") == ("Chapter 1", "…")
  expect small("Chapter 12345", "7") == ("Chapter 12345", "7")
  expect small("Chapter 12345", each("78", "…")) == ("Chapter 12345", "")
  expect small("Chapter 123456789", "7") == ("Chapter 123456789", "")
  expect small("Chapter 1234567890", "7") == ("Cha… 1234567890", "")
}

test "a number stays, and the words before it give way" {
  expect small("The Pool, Part 12", "").0 == "The Pool, Part 12"
  expect small("The Pool, Part 123", "").0 == "The Pool, … 123"
  expect small("The Mock Turtle 12 34", "").0 == "The Mock Tu… 34"
  expect small("The Mock Turtle  007", "").0 == "The Mock T… 007"
  expect small("Chapter 1234567890123", "").0 == "… 1234567890123"
  expect small(Glyph.family.text + " 1", "").0 == "… 1"
  expect small("Prologue", "Pickup 3") == ("Prologue", "P… 3")
  expect small("Prologue", "Pickup 12") == ("Prologue", "… 12")
}

test "only a space and then digits make a number" {
  ending = each(" 2b", "-2", " II", "\t2", "\u{a0}2", " ２", " 2.5", " -2", " 2\u{20e3}", "2", " ")
  expect small("The Copper Beeches{ending}", "").0 == "The Copper Bee…"
  expect small("123456789012345678", "").0 == "…"
}

test "a title is cut like any other if its whole number has no room" {
  expect small("Chapter 12345678901234", "").0 == "Chapter …"
  expect small("Prologue", "Pickup 123") == ("Prologue", "Pic…")
  expect small("Chapter 12345", "Pickup 1") == ("Chapter 12345", "")
}

test "a cut splits no character and no escape" {
  expect small("章".repeat(6), "").0 == "章章章章…"
  expect small("a" + "|".repeat(9), "").0 == "a||||||…"
  expect small("1234567890123e\u{301}xx", "").0 == "1234567890123…"
  expect small(Glyph.family.text, "7") == ("…", "")
}

test "a number that follows an ellipsis is shown with every digit, or with none" {
  expect small("The… 1234567890123", "").0 == "… 1234567890123"
  expect small("The… 12345678901234", "").0 == "The… …"
  expect small("Chapter", "… 123456") == ("Chapter", "… …")
}

// Every way to show these characters, best first. Any that keeps the number beats all that don't.
fn versions(title: Str) -> List<Text> {
  (words, last_word) = title.cut_last(' ')
  var all: List<Text> = [title]
  if last_word is some(digits) and not digits.is_empty() and digits.bytes.all(b => b is '0'..='9') {
    all += starts_of(words).map(start => "{start}… {digits}")
  }

  all + starts_of(title).map(start => "{start}…")
}

// Its starts that lack at least one character and have no part of a number, longest first.
fn starts_of(title: Str) -> List<Text> {
  var starts = List<Text>()
  for count in reverse 0..unicode.grapheme_count(title) {
    start = unicode.first_graphemes(title, count)
    if numbers_in(title).starts_with(numbers_in(start)) { starts.push(start) }
  }

  starts
}

// Its runs of the digits 0 to 9, each with a comma after it.
fn numbers_in(title: Str) -> Text {
  spaced = title.bytes.map(byte => if byte is '0'..='9' { byte } else { u8(' ') })
  spaced.utf8_lossy().words().map(digits => "{digits},").join("")
}

type DigitCount = Int where 0 <= it <= 20

// With no digits, it ends in a number only by chance.
fn numbered(glyphs: [Glyph], digit_count: DigitCount) -> Text {
  "{title_of(glyphs)} {"01234567899876543210"[..digit_count]}".trim()
}

fn best_fit(whole: Label, capacity: Capacity) -> Label {
  chapter =
    versions(whole.chapter).filter(chapter => Label { chapter }.encode().size <= capacity)[0]
  notes = versions(whole.note).filter(note => {
    says_something = note == whole.note or note != "…"
    chapter == whole.chapter
      and says_something
      and Label { chapter, note }.encode().size <= capacity
  })

  Label { chapter, note: notes.first() else "" }
}

test "a fitted label is the longest that fits" (
  first: List<Glyph>,
  second: List<Glyph>,
  first_digits: DigitCount,
  second_digits: DigitCount,
) {
  capacity: Capacity = each(32, 48, 64)
  whole = Label {
    chapter: numbered(first, each(0, first_digits)),
    note: numbered(second, each(0, second_digits)),
  }

  expect whole.fitted(capacity) == best_fit(whole, capacity)
}

// What may come between two runs of digits. The last two join a digit to make one character.
table Joint   | text: Str {
  space       | " "
  comma       | ","
  word        | " of "
  bar         | "|"
  ellipsis    | "… "
  wide_digit  | "２"
  keycap      | "\u{20e3}"
  number_sign | "\u{600}"
}

test "numbers anywhere in a title are whole or left out" (parts: List<(Joint, DigitCount)>) {
  capacity: Capacity = each(32, 48)
  title = parts.map(((joint, count)) => joint.text + "7".repeat(count)).join("").trim()
  whole = each(Label { chapter: title }, Label { chapter: "Tears", note: title })
  expect whole.fitted(capacity) == best_fit(whole, capacity)
}

test "fitting a title again keeps its whole number after the ellipsis, or shows none" (
  glyphs: List<Glyph>,
) {
  digits = "1".repeat(each(1, 2, 13, 14, 20, 29))
  first = Label { chapter: "{"Part ".repeat(9)}{title_of(glyphs)} {digits}" }.fitted(48)
  expect first.chapter.ends_with("… {digits}")

  shown = first.fitted(32).chapter
  if digits.size <= 13 {
    expect shown.ends_with("… {digits}") and shown.count("…") == 1
  } else {
    expect not shown.contains("1")
  }
}

expect Label { chapter: "a".repeat(5000) }.fitted(max_capacity).encode().size == 4080
