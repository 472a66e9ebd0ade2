expect parse_time("0:00") == 0
expect parse_time("90:01.5") == 5401.5
expect parse_time("1:02:03.004") == 3723.004

type Sixtieths = Int where 0 <= it <= 59
type Thousandths = Int where 0 <= it <= 999

test "a time is the sum of its parts" (
  hours: u16,
  minutes: Sixtieths,
  seconds: Sixtieths,
  ms: Thousandths,
) {
  all_minutes = Int(hours) * 60 + minutes
  time = Seconds.units((all_minutes * 60 + seconds) * 1000 + ms)
  ending = "{seconds.zero_pad(2)}.{ms.zero_pad(3)}"
  expect parse_time("{hours}:{minutes.zero_pad(2)}:{ending}") == time
  expect parse_time("{all_minutes}:{ending}") == time
}

test "a time that's malformed or too large is refused" {
  expect parse_time(each("", "5", ":05", "1:5", "1:60", "1:60:00", "1:00:00:00", "-1:00")) is none
  expect parse_time(each("0:01.", "0:01.0001", "0:01.-1", "0:01.1e2")) is none
  expect parse_time(each("9223372036854775807:00", "999999999999999:00")) is none
}

test "a time between two bytes goes to the later one" {
  expect position_at(1, 128) == 16_000
  expect position_at(0.001, 705.6) == 89
  expect position_at(9_000_000_000_000, 128) is none
}

expect playing_time(8000, 128) == 0.5
expect playing_time(1, 128) == 0.001
