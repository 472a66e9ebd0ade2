import ../samples { Glyph, title_of }

expect Label { chapter: "Alice's" }.encode() == "StreamTitle='Alice's';".bytes
expect Label { chapter: "A|B", note: "'x';" }.encode() == `StreamTitle='A\|B | 'x'\;';`.bytes

test "quotes and separators survive" (chapter: List<Glyph>, note: List<Glyph>) {
  label = Label { chapter: title_of(chapter), note: title_of(note) }
  expect decode(label.encode()) == label
}

test "a title can't pass for another field" {
  label = Label { chapter: "x';StreamUrl='y" }
  expect decode(label.encode()) == label
  expect label.encode().find_bytes("';") == label.encode().size - 2
}

test "another program's labels are read" {
  expect decode(`StreamTitle='AC\DC; it's';StreamUrl='';`) == Label { chapter: `AC\DC; it's` }
  expect decode("StreamTitle='a|b | c';") == Label { chapter: "a", note: "b | c" }
}

test "another program's title isn't cut at a quote and a semicolon" {
  expect decode("StreamTitle='Take 2: 'slower'; less breath';StreamUrl='';")
    == Label { chapter: "Take 2: 'slower'; less breath" }
  expect decode("StreamTitle='a';b';") == Label { chapter: "a';b" }
}

// Without our escapes, a title can't safely hold a backslash, a bar or the `='` of a field.
fn unescaped_title(parts: [List<Glyph>], joint: Str) -> Text {
  parts
    .map(glyphs => title_of(glyphs.filter(glyph => glyph is not :backslash | :bar | :equals)))
    .join(joint)
    .trim()
}

test "quotes and separators survive in labels that weren't escaped" (
  first: List<List<Glyph>>,
  second: List<List<Glyph>>,
) {
  joint = each("';", "'; ", "';a=b")
  fields = each("", "StreamUrl='';", " StreamUrl='a|b';", "adw_ad='true';x-id2='1';")
  label = Label { chapter: unescaped_title(first, joint), note: unescaped_title(second, joint) }
  title = if label.note.is_empty() { label.chapter } else { "{label.chapter} | {label.note}" }
  expect decode("StreamTitle='{title}';{fields}") == label
}

test "what isn't a label is refused" {
  expect decode(each("", "Title='a';", "StreamTitle='a", "StreamTitle='a';b")) is none
  expect decode("StreamTitle='a\n0 chapter b';") is none
  expect decode(concat(["StreamTitle='", [0xe9], "';"])) is none
  expect decode("StreamTitle='a';StreamUrl='b") is none
  expect decode(concat(["StreamTitle='a';StreamUrl='", [0xe9], "';"])) is none
}
