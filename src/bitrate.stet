// Converts between times and byte positions, for audio with a constant bitrate.

pub type Seconds = Decimal(3)

// In kbit/s. It has a fraction because uncompressed audio has rates such as 705.6.
pub type Kilobits = Decimal(3)
pub type Bitrate = Kilobits where it > 0, "has to be above 0"

pub fn parse(text: Str) -> Bitrate? { Bitrate.of(try Kilobits.read(text)) }

// Reads "M:SS" or "H:MM:SS", with up to three decimal places.
pub fn parse_time(text: Str) -> Seconds? {
  (front, some(back)) = text.cut_last(':') else return none
  minutes = match front.cut(':') {
    (hours, some(rest)) => try sixties(try hours.parse_digits(10), rest)
    (_, none) => try front.parse_digits(10)
  }

  (whole, fraction) = back.cut('.')
  seconds = try sixties(minutes, whole)
  decimals = fraction else "0"
  if decimals.parse_digits(10) is none { return none }
  Seconds.read("{seconds}.{decimals}")
}

// Adds a clock's two digits, from 00 to 59, to a count of the next larger unit.
fn sixties(larger: Int, digits: Str) -> Int? {
  smaller = try digits.parse_digits(10)
  if digits.size != 2 or smaller > 59 { return none }
  (try larger.checked_mul(60)).checked_add(smaller)
}

// The number of bytes that have played by `time`, or none if that's too many to count.
pub fn position_at(time: Seconds, rate: Bitrate) -> Size? {
  // It's the first position that isn't before the time.
  claim if result is some(at) { (at - 1) * 8000 < time.units * rate.units <= at * 8000 }

  Size.of(try time.units.mul_div(rate.units, 8000, :ceiling))
}

// How long `bytes` take to play, rounded up, or none if that's too long to count.
pub fn playing_time(bytes: Size, rate: Bitrate) -> Seconds? {
  Seconds.units(try bytes.mul_div(8000, rate.units, :ceiling))
}
