// These tests run the real main on a simulated machine.
import tasks
import ./commands/openings { Opening }
import ./samples { Glyph, PieceSize, SmallCount, SmallInterval, SmallPosition, title_of }
import ./wire { block, greeting_for, rate_8 }
import server/scenarios {
  CommandResult, check_all_or_nothing, check_concurrent, read_file, read_file_bytes, run_command,
  start_command, write_file,
}

pub const audio = "aaaabbbbccccdd"
pub const cue_list = "0 chapter A\n9 take 1\n10 take 2\n"

// The audio and the cues above, at an interval of 4.
pub const woven = greeting_for(4) + "aaaa{block("A")}bbbb\u{0}cccc{block("A | 2")}dd"

pub fn with_tool(scene: fn()) {
  scenarios.run(
    main,
    autostart: false,
    files: [("audio", audio), ("cues", cue_list), ("woven", woven)],
    scene,
  )
}

pub fn refusal(exit_code: Int, message: Str) -> CommandResult {
  CommandResult { exit_code, stderr: "titleweave: {message}\n" }
}

test "weave writes the stream, and reports on standard error" with scenarios {
  stderr = """
    cue at  label at  late by  result     cue
         0         4      4 B  shown      chapter A
         9         -        -  too close  take 1
        10        12      2 B  shown      take 2
    2 of 3 cues shown, 1 too close, at most 4 B late\n
    """
  with_tool(() => {
    expect run_command("weave - cues --interval 4", input: audio)
      == CommandResult { stdout: woven, stderr }
    expect run_command("weave audio cues --interval 4 -o new") == CommandResult { stderr }
    expect read_file("new") == woven
  })
}

test "weave takes times, and reports lateness in seconds, as the README shows" with scenarios {
  list = """
    0       chapter Down the Rabbit-Hole
    0:02.1  take    Take 1
    0:02.3  take    Take 2; 'slower'
    0:06    chapter Alice's Evidence
    """
  stderr = """
    cue at  label at           late by  result     cue
         0      8192  8192 B (0.512 s)  shown      chapter Down the Rabbit-Hole
     33600         -                 -  too close  take Take 1
     36800     40960  4160 B (0.260 s)  shown      take Take 2; 'slower'
     96000     98304  2304 B (0.144 s)  shown      chapter Alice's Evidence
    3 of 4 cues shown, 1 too close, at most 8192 B (0.512 s) late\n
    """
  excerpt_report = """
    excerpt from 40000 to 80000
    cue at  label at           late by  result           cue
         0     48192  8192 B (0.512 s)  shown            chapter Down the Rabbit-Hole
     33600         -                 -  outside excerpt  take Take 1
     36800     48192  8192 B (0.512 s)  shown            take Take 2; 'slower'
     96000         -                 -  outside excerpt  chapter Alice's Evidence
    2 of 4 cues shown, 2 outside excerpt, at most 8192 B (0.512 s) late\n
    """
  with_tool(() => {
    write_file("audio", "a".repeat(160_000))
    write_file("cues", list)
    expect run_command("weave audio cues --bitrate 128 -o new") == CommandResult { stderr }
    expect run_command("weave audio cues --bitrate 128 --from 0:02.5 --to 0:05 -o new")
      == CommandResult { stderr: excerpt_report }
  })
}

test "weave refuses bad input, and leaves the output alone" with scenarios {
  with_tool(() => {
    write_file("timed", "0 chapter A\n0:01 take 1")
    expect run_command("weave audio timed -o woven")
      == refusal(1, "line 2 of the cue list: a time needs --bitrate")
    expect run_command("weave x cues -o woven") == refusal(2, "\"x\": no such file or folder")
    expect read_file("woven") == woven
  })
}

test "an option that's out of range is refused" with scenarios {
  with_tool(() => {
    for option in [
      "interval 0", "bitrate 0", "label-bytes 16", "label-bytes 40", "label-bytes 4096",
    ] {
      refused = run_command("weave audio cues --{option}")
      expect refused.exit_code == 2 and refused.stderr.contains("has to be")
    }
  })
}

type Mark = (SmallPosition, cues.Kind, List<Glyph>)
data Recording { sound: List<u8>, marks: List<Mark> }

// Replaces the files audio, cues and woven.
fn Recording.weave(self, interval: Int, capacity: Capacity = 4080) {
  write_file("audio", @sound)
  write_file(
    "cues",
    @marks.map(((at, kind, title)) => "{at} {kind.word} {title_of(title)}").join("\n"),
  )
  _ = output_of("weave audio cues --interval {interval} --label-bytes {capacity}", "woven")
}

// The label that's asked for at a position, by the rules for ties in NOTES.md and with no sorting.
fn Recording.label_at(self, position: Int) -> label.Label {
  var chapter = "", note = ""
  for now in 0..=position {
    for (at, kind, glyphs) in @marks {
      if at == now and kind is :chapter { (chapter, note) = (title_of(glyphs), "") }
    }

    for (at, kind, glyphs) in @marks {
      if at == now and kind is :note { note = title_of(glyphs) }
    }
  }

  label.Label { chapter, note }
}

test "a player that follows the stream shows what the cue list asks for" (
  recording: Recording,
  interval: SmallInterval,
  is_small: Bool,
) with scenarios {
  capacity: Capacity = if is_small { 32 } else { 64 }
  with_tool(() => {
    recording.weave(interval, capacity)
    whole = read_file_bytes("woven") else panic("weave wrote no file")
    var rest = whole.strip_prefix(greeting_for(interval)) else panic("the greeting is wrong")
    var showing = label.Label {}
    for i, byte in recording.sound {
      expect rest[0] == byte
      rest = rest[1..]
      if (i + 1) % interval != 0 { continue }
      size = 16 * Int(rest[0])
      if size > 0 {
        showing = label.decode(rest[1..=size].cut(0).0) else panic("the block isn't a label")
      }

      expect size <= capacity and showing == recording.label_at(i + 1).fitted(capacity)
      rest = rest[1 + size..]
    }

    expect rest.is_empty()
  })
}

// Runs a command that should succeed, and returns the file that it writes.
pub fn output_of(command: Str, file: Str = "new") -> List<u8> {
  expect run_command("{command} -o {file}").exit_code == 0
  read_file_bytes(file) else panic("the command wrote no file")
}

test "a stream comes apart into audio and cues that weave it again" (
  recording: Recording,
  interval: SmallInterval,
) with scenarios {
  with_tool(() => {
    recording.weave(interval)
    expect output_of("strip woven") == recording.sound
    _ = output_of("extract woven", "found")
    expect output_of("weave audio found --interval {interval}") == read_file_bytes("woven")
  })
}

test "respace moves each label to the next block, and reports what that costs" with scenarios {
  stderr = """
    cue at  label at        late by  result            cue
         4         8  4 B (0.004 s)  shown             chapter A
        12         -              -  after last block  take 2
    1 of 2 cues shown, 1 after last block, at most 4 B (0.004 s) late\n
    """
  stdout = greeting_for(8, rate_8) + "aaaabbbb{block("A")}ccccdd"
  with_tool(() => {
    _ = output_of("weave audio cues --interval 4 --bitrate 8")
    expect run_command("respace new --interval 8") == CommandResult { stdout, stderr }
  })
}

test "respacing keeps the audio, and is the same as extracting and weaving" (
  recording: Recording,
  first: SmallInterval,
  second: SmallInterval,
) with scenarios {
  with_tool(() => {
    recording.weave(first)
    respaced = output_of("respace woven --interval {second}", "respaced")
    expect output_of("strip respaced") == recording.sound
    _ = output_of("extract woven", "found")
    expect output_of("weave audio found --interval {second}") == respaced
  })
}

pub const small_tag = "ID3\u{3}\u{0}\u{0}\u{0}\u{0}\u{0}\u{6}COVER!"

test "a bad cue list is refused without opening the audio or waiting for it" with scenarios {
  with_tool(() => {
    write_file("cues", "0:01 take 1")
    expect run_command("weave missing cues")
      == refusal(1, "line 1 of the cue list: a time needs --bitrate")
    expect start_command("weave - cues").wait_for_exit(1m) == 1
  })
}

pub const book = "abcdefghijklmnopqrstuvwxyz0123456789ABCDEFGHIJKL"
const book_cues = """
  0 chapter One
  2 take Take 1
  6 take Take 2
  20 chapter Two
  30 take Pickup
  36 chapter Three
  """

pub fn with_book(scene: fn()) {
  with_tool(() => {
    write_file("book", book)
    write_file("cues", book_cues)
    scene()
  })
}

test "weave sends an excerpt, with the chapter and take that are in force" with scenarios {
  stdout = greeting_for(8)
    + "klmnopqr{block("One | Take 2")}stuvwxyz{block("Two")}01234567{block("Two | Pickup")}"
  stderr = """
    excerpt from 10 to 34
    cue at  label at  late by  result           cue
         0        18      8 B  shown            chapter One
         2         -        -  outside excerpt  take Take 1
         6        18      8 B  shown            take Take 2
        20        26      6 B  shown            chapter Two
        30        34      4 B  shown            take Pickup
        36         -        -  outside excerpt  chapter Three
    4 of 6 cues shown, 2 outside excerpt, at most 8 B late\n
    """
  with_book(() => {
    expect run_command("weave book cues --interval 8 --from 10 --to 34")
      == CommandResult { stdout, stderr }
  })
}

test "an excerpt's times count from the tag's end, and may go beyond the audio" with scenarios {
  list = "0:00 chapter One\n0:00.004 take Take 1\n0:00.030 take Take 2\n0:00.044 chapter Two\n"
  with_tool(() => {
    write_file("cues", list)
    ended = run_command(
      "weave - cues --interval 8 --bitrate 8 --from 0:00.030 --to 1:00:00",
      input: small_tag + book,
    )
    expect ended.exit_code == 0 and ended.stderr.starts_with("excerpt from 46 to 64\n")
    expect ended.stdout
      == greeting_for(8, rate_8) + "456789AB{block("One | Take 2")}CDEFGHIJ{block("Two")}KL"
  })
}

const no_rate = "a time needs a bitrate, from weave's --bitrate or a stream's icy-br"
const ends_too_soon = "the excerpt has no audio, since its end isn't after its start"
const starts_too_late = "the excerpt has no audio, since the audio doesn't go past its start at"

test "weave refuses a bad excerpt, and leaves the output alone" with scenarios {
  with_book(() => {
    for (options, message) in [
      ("--from x", "--from: expected a byte position such as 48000, or a time such as 1:02:03.5"),
      ("--to 72057594037927937", "--to: the position is too large"),
      ("--to 0:01", "--to: {no_rate}"),
      ("--from 9 --to 9", "{ends_too_soon}"),
      ("--from 9 --to 0:00.009 --bitrate 8", "{ends_too_soon}"),
      ("--from 48", "{starts_too_late} 48"),
      ("--from 72057594037927936", "{starts_too_late} 72057594037927936"),
    ] {
      expect run_command("weave book cues {options} -o woven") == refusal(2, message)
      expect read_file("woven") == woven
    }
  })
}

test "empty audio is refused only for an excerpt" with scenarios {
  with_tool(() => {
    expect run_command("weave - cues -o new", input: "").exit_code == 0
    expect run_command("weave - cues --from 0 -o new", input: "")
      == refusal(2, "{starts_too_late} 0")
  })
}

test "weave finishes at the excerpt's end, though the pipe stays open" with scenarios {
  with_book(() => {
    process = start_command("weave - cues --interval 4 --from 16 --to 20 -o new")
    process.type_text(book[..20])
    expect process.wait_for_exit(1m) == 0
    expect read_file("new") == greeting_for(4) + "qrst{block("One | Take 2")}"
  })
}

test "weave sends one chapter" with scenarios {
  with_book(() => {
    ended = run_command("weave book cues --interval 8 --chapter Two")
    expect ended == run_command("weave book cues --interval 8 --from 20 --to 36")
    expect ended.exit_code == 0 and ended.stderr.contains("2 of 6 cues shown, 4 outside excerpt")
    expect ended.stdout == greeting_for(8) + "uvwxyz01{block("Two")}23456789{block("Two | Pickup")}"
    expect run_command("weave book cues --chapter Three").stderr
      .starts_with("excerpt from 36 to 48\n")
  })
}

test "weave refuses a chapter that's in doubt or has no audio" with scenarios {
  with_book(() => {
    write_file("cues", "0 chapter Interlude\n16 chapter One\n32 chapter Interlude\n48 chapter End")
    expect run_command("weave book cues --chapter Interlude")
      == refusal(2, "several chapter cues have the title \"Interlude\"")
    expect run_command("weave book cues --chapter Two")
      == refusal(2, "no chapter cue has the title \"Two\"")
    for (options, message) in [
      ("Interlude", "\"Interlude\""),
      ("End", "{starts_too_late} 48"),
      ("One --from 0", "--chapter can't go with --from or --to"),
      ("One --to 20", "--chapter can't go with --from or --to"),
    ] {
      refused = run_command("weave book cues --interval 8 --chapter {options} -o woven")
      expect refused.exit_code == 2 and refused.stderr.contains(message)
      expect read_file("woven") == woven
    }
  })
}

test "respace cuts by the tag and the rate in a stream, and reads nothing later" with scenarios {
  headers = "icy-name: Proofs\r\n{rate_8}"
  input = greeting_for(4, headers)
    + "{small_tag[..4]}\u{0}{small_tag[4..8]}\u{0}{small_tag[8..12]}\u{0}VER!{block("One")}"
    + "abcd{block("One | Take 1")}efgh\u{0}ijkl\u{0}mnop{block("Two")}qrst\u{0}uvwx\u{2}Stream"
  stdout = greeting_for(6, headers) + "ghijkl{block("One | Take 1")}mnopqr{block("Two")}stuvwx\u{0}"
  stderr = """
    excerpt from 22 to 40
    cue at  label at        late by  result  cue
        16        28  6 B (0.006 s)  shown   chapter One
        20        28  6 B (0.006 s)  shown   take Take 1
        32        34  2 B (0.002 s)  shown   chapter Two
    3 of 3 cues shown, at most 6 B (0.006 s) late\n
    """
  with_tool(() => {
    expect run_command("respace - --interval 6 --from 0:00.006 --to 0:00.024", input: input)
      == CommandResult { stdout, stderr }
  })
}

test "respace refuses a bad excerpt or earlier damage, and leaves the output alone" with scenarios {
  plain = greeting_for(8) + "abcdefgh\u{0}ijklmnop\u{0}"
  garbled = woven.replace("Title='A';", "Tile='A';;")
  with_tool(() => {
    for (input, options, expected) in [
      (plain, "--from 0:00.002", refusal(2, "--from: {no_rate}")),
      (plain, "--from 8 --to 7", refusal(2, "{ends_too_soon}")),
      (plain, "--from 16", refusal(2, "{starts_too_late} 16")),
      (
        garbled,
        "--from 13",
        refusal(1, "the block after 4 bytes of audio isn't a UTF-8 StreamTitle label"),
      ),
    ] {
      expect run_command("respace - --interval 4 {options} -o woven", input: input) == expected
      expect read_file("woven") == woven
    }
  })
}

test "respace waits for nothing past the end, but for the ten bytes that a time needs"
    with scenarios {
  start = greeting_for(2, rate_8)
  (end, typed) = each(("2", "ab"), ("0:00.002", "ab\u{0}cd\u{0}ef\u{0}gh\u{0}ij"))
  with_tool(() => {
    process = start_command("respace - --interval 2 --to {end} -o new")
    process.type_text(start + typed)
    expect process.wait_for_exit(1m) == 0 and read_file("new") == "{start}ab\u{0}"
  })
}

// A drawn excerpt of at least one byte. Its end may be beyond the audio, or left out.
data Cut { start: SmallPosition, spare: SmallCount? }

fn Cut.end(self) -> Int? { @spare.map(spare => @start + 1 + spare) }

fn Cut.options(self) -> Text {
  if @end() is some(end) { "--from {@start} --to {end}" } else { "--from {@start}" }
}

// What the studio did by hand: cut the audio, shift each cue, and work out what's showing.
fn Recording.cut_by_hand(self, cut: Cut) -> Recording {
  var chapter: Mark? = none, note: Mark? = none, inside = List<Mark>()
  for (at, kind, title) in @marks.sorted_by(((at, kind, _)) => (at, kind is :note)) {
    if at <= cut.start {
      if kind is :chapter { (chapter, note) = (none, none) } else { note = none }
    }

    if at < cut.start {
      if kind is :chapter { chapter = (0, kind, title) } else { note = (0, kind, title) }
    } else if at < (cut.end() else Int.max_value()) {
      inside.push((at - cut.start, kind, title))
    }
  }

  Recording {
    sound: @sound[cut.start..min(cut.end() else @sound.size, @sound.size)],
    marks: [chapter, note].filter_map(mark => mark) + inside,
  }
}

// A report's rows for the cues in an excerpt, with their positions counted from `start`.
fn rows_from(report: Str, start: Int) -> List<Text> {
  report.lines().filter_map(line => {
    words = line.words().list()
    at = try words[0].to_int()
    if words[1] == "of" or line.contains("outside excerpt") { return none }
    label_at = if words[1].to_int() is some(n) { "{n - start}" } else { "-" }
    "{max(at - start, 0)} {label_at} {words[2..].join(" ")}"
  })
}

test "an excerpt has the stream and the results of one that's cut by hand" (
  marks: List<Mark>,
  cut: Cut,
  rest: SmallCount,
  interval: SmallInterval,
  is_small: Bool,
) with scenarios {
  recording = Recording { sound: book.bytes[..cut.start + 1 + rest], marks }
  by_hand = recording.cut_by_hand(cut)
  command = "weave audio cues --interval {interval} --label-bytes {if is_small { 32 } else { 64 }}"
  with_tool(() => {
    by_hand.weave(interval)
    expected = run_command(command)
    recording.weave(interval)
    ended = run_command("{command} {cut.options()}")
    expect ended.exit_code == 0 and ended.stdout == expected.stdout
    expect ended.stderr.starts_with(
      "excerpt from {cut.start} to {cut.start + by_hand.sound.size}\n"
    )
    expect rows_from(ended.stderr, cut.start) == rows_from(expected.stderr, 0)
    expect ended.stderr.lines().size == marks.size + 3
  })
}

// Gives a command its input in pieces.
pub fn run_slowly(command: Str, input: [u8], piece_size: Int) -> CommandResult {
  process = start_command(command)
  for piece in input.chunks(piece_size) {
    process.type_bytes(piece)
    _ = tasks.sleep(10ms)
  }

  process.close_input()
  exit_code = process.wait_for_exit(1m) else panic("the command didn't finish")
  CommandResult { exit_code, stderr: process.stderr() }
}

test "an excerpt of a stream is that of its audio and extracted cues, however they arrive" (
  marks: List<Mark>,
  cut: Cut,
  rest: SmallCount,
  first: SmallInterval,
  second: SmallInterval,
  piece_size: PieceSize,
) with scenarios {
  recording = Recording { sound: book.bytes[..cut.start + 1 + rest], marks }
  options = "--interval {second} {cut.options()}"
  with_tool(() => {
    recording.weave(first)
    listed = run_command("extract woven").stdout.lines()
    write_file("found", listed.join("\n"))
    expected = output_of("weave audio found {options}")

    // Labels at or after the end are never read, and so have no rows.
    read = listed.filter(
      line => cut.end() is not some(end)
        or (line.cut(' ').0.to_int() else panic("no position")) < end
    )
    write_file("found", read.join("\n"))
    ended = run_slowly("weave - found {options} -o woven_again", recording.sound, piece_size)
    expect ended.exit_code == 0 and read_file_bytes("woven_again") == expected

    whole = read_file_bytes("woven") else panic("weave wrote no file")
    expect run_command("respace woven {options} -o from_file") == ended
    expect run_slowly("respace - {options} -o from_pipe", whole, piece_size * 3) == ended
    expect read_file_bytes("from_file") == expected and read_file_bytes("from_pipe") == expected
  })
}

test "excerpts that meet at a time join up, whatever the audio opens with" (
  opening: Opening,
  count: SmallCount,
  interval: SmallInterval,
) with scenarios {
  (front, origin) = opening.build()
  sound = concat([front, book])
  middle = min(origin + count + 1, sound.size)
  time = "0:00.{(count + 1).zero_pad(3)}"
  with_tool(() => {
    write_file("audio", sound)
    _ = output_of("weave audio cues --bitrate 8 --interval {interval}", "woven")
    for command in ["weave audio cues --bitrate 8", "respace woven"] {
      _ = output_of("{command} --interval 5 --to {time}", "first")
      expect output_of("strip first") == sound[..middle]

      ended = run_command("{command} --interval 5 --from {time} -o second")
      expect ended.exit_code == if middle < sound.size { 0 } else { 2 }
      if middle < sound.size { expect output_of("strip second") == sound[middle..] }
    }
  })
}

test "a comment can't hide cues behind a line separator, but a title may hold one" with scenarios {
  with_book(() => {
    write_file("cues", "# Alice, second proof\u{2028}0 chapter One\u{2028}20 take Take 1\u{2028}")
    expect run_command("weave book cues --interval 16")
      == refusal(1, "line 1 of the cue list: it's a comment with a line or paragraph separator")

    write_file("cues", "# A comment\n0 chapter One\u{2028}Two\u{2029}Three\n")
    ended = run_command("weave book cues --interval 16")
    expect ended.exit_code == 0 and ended.stderr.contains("1 of 1 cue shown")
    expect ended.stdout
      == greeting_for(16)
        + "abcdefghijklmnop{block("One\u{2028}Two\u{2029}Three")}"
        + "qrstuvwxyz012345\u{0}6789ABCDEFGHIJKL\u{0}"
  })
}
