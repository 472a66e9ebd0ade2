fn parse_text(text: Str) -> Greeting { parse(text.lines().map(line => concat([line]))) }

expect Greeting(8192, none).encode() == "ICY 200 OK\r\nicy-metaint: 8192\r\n\r\n".bytes
expect Greeting(1, 320).encode() == "ICY 200 OK\r\nicy-br: 320\r\nicy-metaint: 1\r\n\r\n".bytes
expect Greeting(1, 705.6).rate() == 705.6

test "another server's headers are kept, apart from the length" {
  greeting = parse_text("HTTP/1.0 200 OK\nIcy-MetaInt:16\nContent-Length: 9\nicy-br:64,64")
  expect greeting.encode() == "HTTP/1.0 200 OK\r\nicy-br:64,64\r\nicy-metaint: 16\r\n\r\n".bytes
  expect greeting.rate() is none
}

test "a greeting that leaves the blocks' positions in doubt is refused" {
  value = each("", "0", "-1", "8k", "99999999999999999999", "8\nicy-metaint: 9")
  expect parse_text("ICY 200 OK\nicy-metaint: {value}") fails :bad_interval
  expect parse_text("ICY 200 OK") fails :bad_interval
  expect parse_text("HTTP/1.1 200 OK\nicy-metaint: 8\nTransfer-Encoding: chunked") fails :encoded
}

expect is_start("ICY 200 OK\r\n") and is_start("HTTP/1.1 200")
expect not is_start("ICY 404 No") and not is_start("ID3")
