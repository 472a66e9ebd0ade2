import ./cues { Kind }
import ./samples { SmallInterval, chapter }

test "a block follows each whole interval" {
  var weaver = Weaver(3, 32)
  weaver.add_cue(chapter(4, "A"))
  expect weaver.weave("abcdefghij")
    == concat(["abc", [0], "def", [1], "StreamTitle='A';ghi", [0], "j"])
  expect weaver.finish() == []
}

test "a cue that's added at a block's position gets into that block" {
  var weaver = Weaver(3, 32)
  expect weaver.weave("abc") == "abc".bytes
  weaver.add_cue(chapter(3, "A"))
  expect weaver.finish() == concat([[1], "StreamTitle='A';"])
}

test "a span's blocks count from its start" {
  var weaver = Weaver(3, 32, Span { start: 10, end: 19 })
  for cue in [chapter(2, "A"), chapter(14, "B"), chapter(19, "C")] { weaver.add_cue(cue) }
  expect weaver.weave("klmnopqrs") + weaver.finish()
    == concat(["klm", [1], "StreamTitle='A';nop", [1], "StreamTitle='B';qrs", [0]])
}

// The model works out each block from scratch. Its titles need no escaping or shortening.
fn model_title(list: [Cue], position: Int) -> Text {
  var chapter_title = "", suffix = ""
  for cue in list.filter(cue => cue.at <= position) {
    if cue.kind is :chapter { chapter_title = cue.title }
    suffix = if cue.kind is :note { " | {cue.title}" } else { "" }
  }

  chapter_title + suffix
}

fn model_stream(audio: [u8], list: [Cue], interval: Int) -> List<u8> {
  var stream = List<u8>(), showing = ""
  for i, byte in audio {
    stream.push(byte)
    if (i + 1) % interval != 0 { continue }
    title = model_title(list, i + 1)
    var text = if title == showing { "" } else { "StreamTitle='{title}';" }
    while text.size % 16 != 0 { text += "\u{0}" }
    stream += concat([[u8(text.size / 16)], text])
    showing = title
  }

  stream
}

// With so few titles, a cue often changes nothing.
type Title = a | b | c | d | e

type Early = Int where 0 <= it <= 24

test "matches a model, however the audio arrives" (
  pieces: List<List<u8>>,
  marks: List<(Early, Kind, Title)>,
  interval: SmallInterval,
) {
  list =
    marks.map(((at, kind, title)) => Cue { at, kind, title: title.name }).sorted_by(cue => cue.at)
  var weaver = Weaver(interval, 32), audio = List<u8>(), stream = List<u8>()
  for cue in list { weaver.add_cue(cue) }
  for piece in pieces {
    audio.extend(piece)
    stream += weaver.weave(piece)
  }

  stream += weaver.finish()
  expect stream == model_stream(audio, list, interval)
}
