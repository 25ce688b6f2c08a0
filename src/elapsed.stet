// Times as the organizer writes and reads them, such as 45s or 1d2h30m.
import ./message { Seconds }

const day = 24 * 60 * 60
const units: List<(u8, Seconds)> = [('d', day), ('h', 60 * 60), ('m', 60), ('s', 1)]

// This is far beyond any expedition, and keeps sums of times from overflowing.
pub const max_time: Seconds = 1_000_000 * day

pub const expected_form = "a time such as 45s or 1d2h30m, of at most 1000000d"

// Each unit may be left out, but those that are given go from largest to smallest.
pub fn parse(text: Str) -> Seconds? {
  if text.is_empty() { return none }
  var rest = text.bytes, total = 0
  for (letter, length) in units {
    (digits, some(after)) = rest.cut(letter) else continue
    count = try digits.parse_digits(10)
    if count > (max_time - total) / length { return none }
    total += count * length
    rest = after
  }

  if rest.is_empty() { total } else { none }
}

pub fn format(time: Seconds) -> Text {
  require time >= 0

  var text = "", rest = time
  for (letter, length) in units {
    if rest >= length { text.add("{rest / length}{Char(letter)}") }
    rest %= length
  }

  if text.is_empty() { "0s" } else { text }
}

expect parse("1d2h30m5s") == 95_405 and parse("90m") == 5400 and parse("0s") == 0
expect format(95_405) == "1d2h30m5s" and format(3601) == "1h1s" and format(0) == "0s"
expect parse("1000000d") == max_time

test "what isn't a time is refused" {
  text = each("", "5", "h", "-1s", "1.5h", "1s1m", "1h1h", "1000000d1s", "99999999999999999999s")
  expect parse(text) is none
}

test "a time reads back as it was written" (time: u32) { expect parse(format(time)) == Int(time) }
