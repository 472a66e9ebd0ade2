// The lines that begin a stream: a status, some headers and a blank line.
import io
import system
import ./bitrate { Bitrate }
import ./framing { Interval }

const interval_header = "icy-metaint"
const bitrate_header = "icy-br"

// This counts the blank line at the end.
const max_size = 16_384

// `other_lines` are the status, and the headers that stay true when the interval changes.
pub data Greeting { interval: Interval, other_lines: List<List<u8>> }

pub table Problem | message: LogLine {
  missing         | "the stream doesn't begin with a greeting such as \"ICY 200 OK\""
  cut_short       | "the stream ends inside its greeting"
  too_long        | "the stream's greeting is too long, at more than {limit()}"
  new_too_long    | "the new greeting would be too long, at more than {limit()}"
  bad_interval    | "the greeting needs one icy-metaint header, of 1 or more"
  encoded         | "the greeting has a Transfer-Encoding, which isn't supported"
}

pub Problem is Shown {
  fn text(self) -> LogLine { @message }
}

// A log line would put quotes around text that has a comma.
fn limit() -> LogLine { system.unquoted_line("{max_size.with_commas()} bytes") }

pub fn Greeting.new(interval: Interval, rate: Bitrate?) -> Greeting {
  var other_lines: List<List<u8>> = [concat(["ICY 200 OK"])]
  if rate is some(known) {
    other_lines.push(concat(["{bitrate_header}: {known.text().without_trailing_zeros()}"]))
  }

  Greeting { interval, other_lines }
}

pub fn Greeting.encode(self) -> List<u8> {
  // The number is the owner's, and is spelled out so that it checks `max_size` too.
  claim if succeeds { result.size <= 16_384 }

  bytes = concat([@other_lines.join("\r\n"), "\r\n{interval_header}: {@interval}\r\n\r\n"])
  if bytes.size > max_size { fail Problem.new_too_long }
  bytes
}

// Reads the greeting at the very start of the input.
pub fn read(edit input: io.Reader) -> Greeting {
  _ = input.fill(start_size)
  if not is_start(input.buffered()) { fail Problem.missing }
  var lines = List<List<u8>>()
  loop {
    room = max_size - input.position()
    found = input.read_line(room) catch io.Error { reason: :too_large, .. } {
      fail Problem.too_long
    }

    line = found else fail Problem.cut_short
    if line.is_empty() { return parse(lines) }
    lines.push(line)
  }
}

// `is_start` needs no more than this, so bare audio is refused without a search for a line's end.
const start_size = "HTTP/1.0 200".size

fn is_start(bytes: [u8]) -> Bool {
  ["ICY 200", "HTTP/1.0 200", "HTTP/1.1 200"].any(status => bytes.starts_with(status))
}

// Takes the lines before the blank one, without their endings.
fn parse(lines: [List<u8>]) -> Greeting {
  if not values(lines, "transfer-encoding").is_empty() { fail Problem.encoded }
  [digits] = values(lines, interval_header) else fail Problem.bad_interval
  number = digits.parse_digits(10) else fail Problem.bad_interval
  Greeting {
    interval: Interval.of(number) else fail Problem.bad_interval,
    other_lines: lines.filter(
      line => not (is_header(line, interval_header) or is_header(line, "content-length"))
    ),
  }
}

// Only the report and an excerpt's times need this, so a rate that can't be read counts as unknown.
pub fn Greeting.rate(self) -> Bitrate? {
  [text] = values(@other_lines, bitrate_header) else return none
  bitrate.parse(text)
}

fn is_header(line: [u8], name: Str) -> Bool { line.cut(':').0.trim().equals_no_case_ascii(name) }

fn values(lines: [List<u8>], name: Str) -> List<Text> {
  lines
    .filter(line => is_header(line, name))
    .map(line => (line.cut(':').1 else []).trim().utf8_lossy())
}
