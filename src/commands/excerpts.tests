// Excerpts, by --from and --to or by --chapter.
import server/scenarios {
  CommandResult, read_file, read_file_bytes, run_command, start_command, write_file,
}
import ../main { book, output_of, refusal, run_slowly, small_tag, with_book, with_tool, woven }
import ../samples { PieceSize, SmallCount, SmallInterval, SmallPosition }
import ../wire { block, greeting_for, rate_8 }
import ./openings { Opening }
import ./recordings { Mark, Recording }

const no_rate = "a time needs a bitrate, from weave's --bitrate or a stream's icy-br"
const ends_too_soon = "the excerpt has no audio, since its end isn't after its start"
const starts_too_late = "the excerpt has no audio, since the audio doesn't go past its start at"

// A drawn excerpt of at least one byte. Its end may be beyond the audio, or left out.
data Cut { start: SmallPosition, spare: SmallCount? }

fn Cut.end(self) -> Int? { @spare.map(spare => @start + 1 + spare) }

fn Cut.options(self) -> Text {
  if @end() is some(end) { "--from {@start} --to {end}" } else { "--from {@start}" }
}

// What the studio did by hand: cut the audio, shift each cue, and work out what's showing.
fn Recording.cut_by_hand(self, cut: Cut) -> Recording {
  var chapter: Mark? = none, note: Mark? = none, inside = List<Mark>()
  for (at, kind, title) in @marks.sorted_by(((at, kind, _)) => (at, kind is :note)) {
    if at <= cut.start {
      if kind is :chapter { (chapter, note) = (none, none) } else { note = none }
    }

    if at < cut.start {
      if kind is :chapter { chapter = (0, kind, title) } else { note = (0, kind, title) }
    } else if at < (cut.end() else Int.max_value()) {
      inside.push((at - cut.start, kind, title))
    }
  }

  Recording {
    sound: @sound[cut.start..min(cut.end() else @sound.size, @sound.size)],
    marks: [chapter, note].filter_map(mark => mark) + inside,
  }
}

// A report's rows for the cues in an excerpt, with their positions counted from `start`.
fn rows_from(report: Str, start: Int) -> List<Text> {
  report.lines().filter_map(line => {
    words = line.words().list()
    at = try words[0].to_int()
    if words[1] == "of" or line.contains("outside excerpt") { return none }
    label_at = if words[1].to_int() is some(n) { "{n - start}" } else { "-" }
    "{max(at - start, 0)} {label_at} {words[2..].join(" ")}"
  })
}

test "weave sends an excerpt, with the chapter and take that are in force" with scenarios {
  stdout = greeting_for(8)
    + "klmnopqr{block("One | Take 2")}stuvwxyz{block("Two")}01234567{block("Two | Pickup")}"
  stderr = """
    excerpt from 10 to 34
    cue at  label at  late by  result           cue
         0        18      8 B  shown            chapter One
         2         -        -  outside excerpt  take Take 1
         6        18      8 B  shown            take Take 2
        20        26      6 B  shown            chapter Two
        30        34      4 B  shown            take Pickup
        36         -        -  outside excerpt  chapter Three
    4 of 6 cues shown, 2 outside excerpt, at most 8 B late\n
    """
  with_book(() => {
    expect run_command("weave book cues --interval 8 --from 10 --to 34")
      == CommandResult { stdout, stderr }
  })
}

test "an excerpt's times count from the tag's end, and may go beyond the audio" with scenarios {
  list = "0:00 chapter One\n0:00.004 take Take 1\n0:00.030 take Take 2\n0:00.044 chapter Two\n"
  with_tool(() => {
    write_file("cues", list)
    ended = run_command(
      "weave - cues --interval 8 --bitrate 8 --from 0:00.030 --to 1:00:00",
      input: small_tag + book,
    )
    expect ended.exit_code == 0 and ended.stderr.starts_with("excerpt from 46 to 64\n")
    expect ended.stdout
      == greeting_for(8, rate_8) + "456789AB{block("One | Take 2")}CDEFGHIJ{block("Two")}KL"
  })
}

test "weave refuses a bad excerpt, and leaves the output alone" with scenarios {
  with_book(() => {
    for (options, message) in [
      ("--from x", "--from: expected a byte position such as 48000, or a time such as 1:02:03.5"),
      ("--to 72057594037927937", "--to: the position is too large"),
      ("--to 0:01", "--to: {no_rate}"),
      ("--from 9 --to 9", "{ends_too_soon}"),
      ("--from 9 --to 0:00.009 --bitrate 8", "{ends_too_soon}"),
      ("--from 48", "{starts_too_late} 48"),
      ("--from 72057594037927936", "{starts_too_late} 72057594037927936"),
    ] {
      expect run_command("weave book cues {options} -o woven") == refusal(2, message)
      expect read_file("woven") == woven
    }
  })
}

test "empty audio is refused only for an excerpt" with scenarios {
  with_tool(() => {
    expect run_command("weave - cues -o new", input: "").exit_code == 0
    expect run_command("weave - cues --from 0 -o new", input: "")
      == refusal(2, "{starts_too_late} 0")
  })
}

test "weave finishes at the excerpt's end, though the pipe stays open" with scenarios {
  with_book(() => {
    process = start_command("weave - cues --interval 4 --from 16 --to 20 -o new")
    process.type_text(book[..20])
    expect process.wait_for_exit(1m) == 0
    expect read_file("new") == greeting_for(4) + "qrst{block("One | Take 2")}"
  })
}

test "weave sends one chapter" with scenarios {
  with_book(() => {
    ended = run_command("weave book cues --interval 8 --chapter Two")
    expect ended == run_command("weave book cues --interval 8 --from 20 --to 36")
    expect ended.exit_code == 0 and ended.stderr.contains("2 of 6 cues shown, 4 outside excerpt")
    expect ended.stdout == greeting_for(8) + "uvwxyz01{block("Two")}23456789{block("Two | Pickup")}"
    expect run_command("weave book cues --chapter Three").stderr
      .starts_with("excerpt from 36 to 48\n")
  })
}

test "weave refuses a chapter that's in doubt or has no audio" with scenarios {
  with_book(() => {
    write_file("cues", "0 chapter Interlude\n16 chapter One\n32 chapter Interlude\n48 chapter End")
    expect run_command("weave book cues --chapter Interlude")
      == refusal(2, "several chapter cues have the title \"Interlude\"")
    expect run_command("weave book cues --chapter Two")
      == refusal(2, "no chapter cue has the title \"Two\"")
    for (options, message) in [
      ("Interlude", "\"Interlude\""),
      ("End", "{starts_too_late} 48"),
      ("One --from 0", "--chapter can't go with --from or --to"),
      ("One --to 20", "--chapter can't go with --from or --to"),
    ] {
      refused = run_command("weave book cues --interval 8 --chapter {options} -o woven")
      expect refused.exit_code == 2 and refused.stderr.contains(message)
      expect read_file("woven") == woven
    }
  })
}

test "respace cuts by the tag and the rate in a stream, and reads nothing later" with scenarios {
  headers = "icy-name: Proofs\r\n{rate_8}"
  input = greeting_for(4, headers)
    + "{small_tag[..4]}\u{0}{small_tag[4..8]}\u{0}{small_tag[8..12]}\u{0}VER!{block("One")}"
    + "abcd{block("One | Take 1")}efgh\u{0}ijkl\u{0}mnop{block("Two")}qrst\u{0}uvwx\u{2}Stream"
  stdout = greeting_for(6, headers) + "ghijkl{block("One | Take 1")}mnopqr{block("Two")}stuvwx\u{0}"
  stderr = """
    excerpt from 22 to 40
    cue at  label at        late by  result  cue
        16        28  6 B (0.006 s)  shown   chapter One
        20        28  6 B (0.006 s)  shown   take Take 1
        32        34  2 B (0.002 s)  shown   chapter Two
    3 of 3 cues shown, at most 6 B (0.006 s) late\n
    """
  with_tool(() => {
    expect run_command("respace - --interval 6 --from 0:00.006 --to 0:00.024", input: input)
      == CommandResult { stdout, stderr }
  })
}

test "respace refuses a bad excerpt or earlier damage, and leaves the output alone" with scenarios {
  plain = greeting_for(8) + "abcdefgh\u{0}ijklmnop\u{0}"
  garbled = woven.replace("Title='A';", "Tile='A';;")
  with_tool(() => {
    for (input, options, expected) in [
      (plain, "--from 0:00.002", refusal(2, "--from: {no_rate}")),
      (plain, "--from 8 --to 7", refusal(2, "{ends_too_soon}")),
      (plain, "--from 16", refusal(2, "{starts_too_late} 16")),
      (
        garbled,
        "--from 13",
        refusal(1, "the block after 4 bytes of audio isn't a UTF-8 StreamTitle label"),
      ),
    ] {
      expect run_command("respace - --interval 4 {options} -o woven", input: input) == expected
      expect read_file("woven") == woven
    }
  })
}

test "respace waits for nothing past the end, but for the ten bytes that a time needs"
    with scenarios {
  start = greeting_for(2, rate_8)
  (end, typed) = each(("2", "ab"), ("0:00.002", "ab\u{0}cd\u{0}ef\u{0}gh\u{0}ij"))
  with_tool(() => {
    process = start_command("respace - --interval 2 --to {end} -o new")
    process.type_text(start + typed)
    expect process.wait_for_exit(1m) == 0 and read_file("new") == "{start}ab\u{0}"
  })
}

test "damage past the end but among the first ten bytes is refused only for a time" with scenarios {
  input = greeting_for(4, rate_8) + "abcd\u{0}efgh\u{1}not a label.....ijkl\u{0}"
  with_tool(() => {
    expect run_command("respace - --interval 4 --to 0:00.002 -o new", input: input)
      == refusal(1, "the block after 8 bytes of audio isn't a UTF-8 StreamTitle label")
    expect read_file("new") is none

    ended = run_command("respace - --interval 4 --to 2", input: input)
    expect ended.exit_code == 0 and ended.stdout == greeting_for(4, rate_8) + "ab"
    expect ended.stderr.starts_with("excerpt from 0 to 2\n")
  })
}

test "an excerpt has the stream and the results of one that's cut by hand" (
  marks: List<Mark>,
  cut: Cut,
  rest: SmallCount,
  interval: SmallInterval,
  is_small: Bool,
) with scenarios {
  recording = Recording { sound: book.bytes[..cut.start + 1 + rest], marks }
  by_hand = recording.cut_by_hand(cut)
  command = "weave audio cues --interval {interval} --label-bytes {if is_small { 32 } else { 64 }}"
  with_tool(() => {
    by_hand.weave(interval)
    expected = run_command(command)
    recording.weave(interval)
    ended = run_command("{command} {cut.options()}")
    expect ended.exit_code == 0 and ended.stdout == expected.stdout
    expect ended.stderr.starts_with(
      "excerpt from {cut.start} to {cut.start + by_hand.sound.size}\n"
    )
    expect rows_from(ended.stderr, cut.start) == rows_from(expected.stderr, 0)
    expect ended.stderr.lines().size == marks.size + 3
  })
}

test "an excerpt of a stream is that of its audio and extracted cues, however they arrive" (
  marks: List<Mark>,
  cut: Cut,
  rest: SmallCount,
  first: SmallInterval,
  second: SmallInterval,
  piece_size: PieceSize,
) with scenarios {
  recording = Recording { sound: book.bytes[..cut.start + 1 + rest], marks }
  options = "--interval {second} {cut.options()}"
  with_tool(() => {
    recording.weave(first)
    listed = run_command("extract woven").stdout.lines()
    write_file("found", listed.join("\n"))
    expected = output_of("weave audio found {options}")

    // Labels at or after the end are never read, and so have no rows.
    read = listed.filter(
      line => cut.end() is not some(end)
        or (line.cut(' ').0.to_int() else panic("no position")) < end
    )
    write_file("found", read.join("\n"))
    ended = run_slowly("weave - found {options} -o woven_again", recording.sound, piece_size)
    expect ended.exit_code == 0 and read_file_bytes("woven_again") == expected

    whole = read_file_bytes("woven") else panic("weave wrote no file")
    expect run_command("respace woven {options} -o from_file") == ended
    expect run_slowly("respace - {options} -o from_pipe", whole, piece_size * 3) == ended
    expect read_file_bytes("from_file") == expected and read_file_bytes("from_pipe") == expected
  })
}

test "excerpts that meet at a time join up, whatever the audio opens with" (
  opening: Opening,
  count: SmallCount,
  interval: SmallInterval,
) with scenarios {
  (front, origin) = opening.build()
  sound = concat([front, book])
  middle = min(origin + count + 1, sound.size)
  time = "0:00.{(count + 1).zero_pad(3)}"
  with_tool(() => {
    write_file("audio", sound)
    _ = output_of("weave audio cues --bitrate 8 --interval {interval}", "woven")
    for command in ["weave audio cues --bitrate 8", "respace woven"] {
      _ = output_of("{command} --interval 5 --to {time}", "first")
      expect output_of("strip first") == sound[..middle]

      ended = run_command("{command} --interval 5 --from {time} -o second")
      expect ended.exit_code == if middle < sound.size { 0 } else { 2 }
      if middle < sound.size { expect output_of("strip second") == sound[middle..] }
    }
  })
}
