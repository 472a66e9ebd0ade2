expect parse_time("0:00") == 0
expect parse_time("90:01.5") == 5401.5
expect parse_time("1:02:03.004") == 3723.004

test "a time that's malformed or too large is refused" {
  expect parse_time(each("", "5", ":05", "1:5", "1:60", "1:60:00", "1:00:00:00", "-1:00")) is none
  expect parse_time(each("0:01.", "0:01.0001", "0:01.-1", "0:01.1e2")) is none
  expect parse_time(each("9223372036854775807:00", "999999999999999:00")) is none
}

test "a time between two bytes goes to the later one" {
  expect position_at(1, 128) == 16_000
  expect position_at(0.001, 705.6) == 89
  expect position_at(9_000_000_000_000, 128) is none
}

expect playing_time(8000, 128) == 0.5
expect playing_time(1, 128) == 0.001
