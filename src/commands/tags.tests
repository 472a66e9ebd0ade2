// Audio that begins with an ID3v2 tag, which times skip.
import server/scenarios { CommandResult, read_file_bytes, run_command, write_file }
import ../cues { Kind }
import ../main { audio, output_of, run_slowly, small_tag, with_tool }
import ../samples { PieceSize, SmallInterval, SmallPosition }
import ../wire { block, greeting_for, rate_8 }
import ./openings { Opening }

const speech = "abcdefghijklmnopqrstuvwxyz012345"

// Expects exactly these titles at these positions, at 8 kbit/s, and returns the report.
fn expect_labels(sound: Str, list: Str, interval: Int, labels: [(Int, Str)]) -> Text {
  var expected = concat([greeting_for(interval, rate_8)])
  for i, byte in sound.bytes {
    expected.push(byte)
    if labels.first_where(((at, _)) => at == i + 1) is some((_, title)) {
      expected.extend(block(title))
    } else if (i + 1) % interval == 0 {
      expected.push(0)
    }
  }

  write_file("audio", sound)
  write_file("cues", list)
  rest = "cues --bitrate 8 --interval {interval}"
  ended = run_command("weave audio {rest}")
  expect ended.exit_code == 0 and ended.stdout.bytes == expected
  expect run_command("weave - {rest}", input: sound) == ended
  expect run_command("strip -", input: expected) == CommandResult { stdout: sound }
  ended.stderr
}

// Two of these count from the tag's end, so that times and byte positions often tie.
type Spelling = time | bytes_after_tag | bytes

test "a time counts from the end of the cover art" with scenarios {
  stderr = """
    cue at  label at           late by  result  cue
    660010    663552  3542 B (0.443 s)  shown   chapter One
    1 of 1 cue shown, at most 3542 B (0.443 s) late\n
    """
  cover = concat(["ID3", [3, 0, 0, 0, 30, 66, 32], "c".repeat(500_000)])
  with_tool(() => {
    write_file("audio", concat([cover, "a".repeat(200_000)]))
    write_file("cues", "0:20 chapter One")
    expect run_command("weave audio cues --bitrate 64 -o new") == CommandResult { stderr }
    expect run_command("extract new") == CommandResult { stdout: "663552 chapter One\n" }
  })
}

test "a tag is woven as audio, and moves only the timed cues" with scenarios {
  mixed = "24 take Take 2\n0:00.008 chapter Two\n12 chapter Slate\n"
  with_tool(() => {
    stderr = expect_labels(small_tag + speech, "0:00.010 chapter One\n", 16, [(32, "One")])
    expect stderr.contains("26        32  6 B (0.006 s)  shown")
    _ = expect_labels(small_tag + speech, mixed, 8, [(16, "Slate"), (24, "Two | Take 2")])
  })
}

test "times skip a footer in version 4, and version 3 has none" with scenarios {
  fields = "\u{4}\u{0}\u{10}\u{0}\u{0}\u{1}\u{2}"
  newer = "ID3{fields}{"c".repeat(130)}3DI{fields}{speech}"
  older = "ID3\u{3}\u{0}\u{10}\u{0}\u{0}\u{0}\u{6}COVER!{speech}"
  with_tool(() => {
    list = "0:00 chapter One\n"
    _ = expect_labels(newer, list + "0:00.001 take 1\n", 10, [(150, "One"), (160, "One | 1")])
    _ = expect_labels(older, list, 8, [(16, "One")])
  })
}

test "a bad header, a short one and a second tag all count as playing time" with scenarios {
  bad_size = "ID3\u{3}\u{0}\u{0}\u{0}\u{0}é"
  with_tool(() => {
    _ = expect_labels(bad_size + speech, "0:00.010 chapter One\n", 16, [(16, "One")])
    _ = expect_labels(small_tag[..9], "0:00 chapter One\n", 4, [(4, "One")])
    _ = expect_labels(small_tag + small_tag + speech, "0:00 chapter One\n", 16, [(16, "One")])
  })
}

test "a tag that claims more than the audio holds leaves no block for a time" with scenarios {
  sound = "ID3\u{3}\u{0}\u{0}\u{0}\u{0}\u{1}\u{0}{speech}"
  with_tool(() => {
    stderr = expect_labels(sound, "0:00 chapter One\n20 chapter Bytes\n", 16, [(32, "Bytes")])
    expect stderr.contains("138         -               -  after last block  chapter One")
  })
}

test "a time is the byte position that far past the tag, however the audio arrives" (
  opening: Opening,
  marks: List<(Spelling, SmallPosition, Kind)>,
  interval: SmallInterval,
  piece_size: PieceSize,
) with scenarios {
  (front, origin) = opening.build()
  sound = concat([front, audio])
  var mixed = "", positions = ""
  for i, (spelling, count, kind) in marks {
    // At 8 kbit/s, a byte lasts a millisecond.
    at = if spelling is :bytes { count } else { origin + count }
    position = if spelling is :time { "0:00.{count.zero_pad(3)}" } else { "{at}" }
    mixed += "{position} {kind.word} {i}\n"
    positions += "{at} {kind.word} {i}\n"
  }

  options = "--bitrate 8 --interval {interval}"
  with_tool(() => {
    write_file("audio", sound)
    write_file("mixed", mixed)
    write_file("positions", positions)
    expected = run_command("weave audio positions {options} -o expected")
    expect run_command("weave audio mixed {options} -o from_file") == expected
    expect read_file_bytes("from_file") == read_file_bytes("expected")
    expect output_of("strip from_file") == sound

    piped = run_slowly("weave - mixed {options} -o from_pipe", sound, piece_size)
    expect piped.exit_code == 0 and piped.stderr == expected.stderr
    expect read_file_bytes("from_pipe") == read_file_bytes("expected")
  })
}
