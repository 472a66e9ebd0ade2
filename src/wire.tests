// The parts of a stream as the tests expect them. These are written from README.md, and share
// nothing with the code that they check.

// `headers` are whole lines, which come before the interval's.
pub fn greeting_for(interval: Int, headers: Str = "") -> Text {
  "ICY 200 OK\r\n{headers}icy-metaint: {interval}\r\n\r\n"
}

// The header for `--bitrate 8`, at which a byte lasts a millisecond.
pub const rate_8 = "icy-br: 8\r\n"

// The smallest block that holds this title, which is given with any escapes that it needs.
pub fn block(title: Str) -> Text {
  text = "StreamTitle='{title}';"
  units = (text.size + 15) / 16
  "{Char(u8(units))}{text}{"\u{0}".repeat(16 * units - text.size)}"
}

expect block("A") == "\u{1}StreamTitle='A';"
expect block("A | 2") == "\u{2}StreamTitle='A | 2';" + "\u{0}".repeat(12)
