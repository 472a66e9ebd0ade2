// Other servers' greetings, and the limit on a greeting's size.
import server/scenarios { CommandResult, read_file, run_command, start_command }
import ../main { refusal, run_slowly, with_tool }
import ../samples { SmallCount }
import ../wire { block, greeting_for }

const greeting_too_long = "the stream's greeting is too long, at more than 16,384 bytes"
const new_greeting_too_long = "the new greeting would be too long, at more than 16,384 bytes"

// Headers that come to exactly `size` bytes. They repeat the drawn lines, and a last one is as long
// as it takes.
fn headers_of(size: Int, lines: [(u8, Bool)], repeats: u8) -> Text {
  var headers = ""
  for _ in 0..repeats {
    for (length, has_cr) in lines {
      line = "x:{"a".repeat(length)}{if has_cr { "\r\n" } else { "\n" }}"
      if headers.size + line.size + 4 <= size { headers += line }
    }
  }

  headers + "y:{"a".repeat(size - headers.size - 4)}\r\n"
}

// How many bytes a greeting is over the limit.
type Excess = Int where 1 <= it <= 6

table Reading | command: Str {
  strip       | "strip"
  extract     | "extract"
  respace     | "respace --interval 8"
}

test "respace keeps another server's greeting, even if it arrives a byte at a time" with scenarios {
  start = "{each("ICY", "HTTP/1.0", "HTTP/1.1")} 200 OK\r\nicy-name: Proofs\r\n"
  received = start
    + "Content-Length: 36\r\nicy-metaint:2\r\n\r\n"
    + "ab\u{2}StreamTitle='A';StreamUrl='ab';\u{0}c"
  with_tool(() => {
    expect run_slowly("respace - --interval 3 -o new", received, 1).exit_code == 0
    expect read_file("new") == start + "icy-metaint: 3\r\n\r\nabc{block("A")}"
  })
}

test "a greeting may have 16,384 bytes, and no more" with scenarios {
  start = "ICY 200 OK\r\nicy-metaint: 8\r\nicy-name: {"a".repeat(16_342)}"
  rest = "\r\n\r\nabcdefgh\u{0}ijk"
  with_tool(() => {
    expect run_command("strip -", input: start + rest) == CommandResult { stdout: "abcdefghijk" }
    expect run_command("strip -", input: start + "a" + rest) == refusal(1, greeting_too_long)
    expect run_command("respace - --interval 9", input: start + rest).exit_code == 0
    expect run_command("respace - --interval 10", input: start + rest)
      == refusal(1, new_greeting_too_long)
  })
}

test "a greeting of any shape is refused at its 16,385th byte, though the pipe stays open" (
  reading: Reading,
  lines: List<(u8, Bool)>,
  repeats: u8,
  has_cr: Bool,
  excess: Excess,
) with scenarios {
  (start, end) = ("ICY 200 OK\nicy-metaint:8\n", if has_cr { "\r\n" } else { "\n" })
  input = start + headers_of(16_384 + excess - start.size - end.size, lines, repeats) + end
  with_tool(() => {
    process = start_command("{reading.command} -")
    process.type_text(input[..16_385])
    expect process.wait_for_exit(1m) == 1 and process.stdout() == ""
    expect process.stderr() == refusal(1, greeting_too_long).stderr
  })
}

test "a greeting that's within the limit is read, and respace writes none that isn't" (
  lines: List<(u8, Bool)>,
  repeats: u8,
  has_cr: Bool,
  spare: SmallCount,
) with scenarios {
  end = if has_cr { "\r\n" } else { "\n" }
  start = "ICY 200 OK\r\nicy-metaint: 8\r\n"
  headers = headers_of(16_384 - spare - start.size - end.size, lines, repeats)
  input = "{start}{headers}{end}abc"
  wanted = greeting_for(1000, headers.lines().join("\r\n") + "\r\n")
  with_tool(() => {
    expect run_command("strip -", input: input) == CommandResult { stdout: "abc" }
    expect run_command("extract -", input: input) == CommandResult {}
    ended = run_command("respace - --interval 1000", input: input)
    if wanted.size <= 16_384 {
      expect ended.exit_code == 0 and ended.stdout == wanted + "abc"
    } else {
      expect ended == refusal(1, new_greeting_too_long)
    }
  })
}
