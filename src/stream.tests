import system { FakeDisk }

with Fs, Disk, FileInfo, FileControl = FakeDisk.new()

fn reader_of(stream: Str) -> io.Reader {
  Fs.files["stream"] = copy stream.bytes
  io.reader("stream")
}

// What's passed on from a stream with an interval of 3, with each cue's title in brackets.
fn read_until(stream: Str, end: Size?) -> Text {
  var input = reader_of(stream), seen = ""
  _ = each_part(edit input, 3, end, part => {
    seen += match part {
      :audio(bytes) => bytes.utf8_lossy()
      :cue(cue) => "[{cue.title}]"
      :pause => ""
    }
  })

  seen
}

test "it stops at the end, before any block that's there" {
  stream = "abc\u{1}StreamTitle='A';def\u{1}StreamTitle='B';"
  expect read_until(stream, 2) == "ab"
  expect read_until(stream, 3) == "abc"
  expect read_until(stream, 4) == "abc[A]d"
  expect read_until(stream, 6) == "abc[A]def"
  expect read_until(stream, 7) == "abc[A]def[B]"
  expect read_until(stream, none) == "abc[A]def[B]"
}

test "damage counts only before the end" {
  (cut, garbled) = ("abc\u{1}Stream", "abc\u{1}0123456789abcdefdef")
  expect read_until(cut, 3) == "abc" and read_until(garbled, 3) == "abc"
  expect read_until(cut, 4) fails Damage.cut_short(3)
  expect read_until(garbled, 4) fails Damage.not_a_label(3)
}

fn peek(stream: Str, count: Size) -> Text {
  var input = reader_of(stream)
  audio = peek_audio(edit input, 3, count)
  expect input.read_all() == stream.bytes
  audio.utf8_lossy()
}

test "a peek finds the audio between blocks, and leaves the stream unread" {
  for count in 0..=8 {
    expect peek("abc\u{1}StreamTitle='A';def\u{0}g", count) == "abcdefg".first_bytes(count)
  }
}

test "a peek checks the blocks among its bytes, and no later one" {
  (cut, garbled) = ("abc\u{1}Stream", "abc\u{1}0123456789abcdefdef")
  expect peek(cut, 3) == "abc" and peek(garbled, 3) == "abc"
  expect peek(cut, 4) fails Damage.cut_short(3)
  expect peek(garbled, 4) fails Damage.not_a_label(3)
}
