// The rehearsal's time, which is counted in whole minutes from its start.

pub type Minutes = Int where it >= 0

table Unit | letter: Str | minutes: Int {
  day      | "d"         | 1440
  hour     | "h"         | 60
  minute   | "m"         | 1
}

const digits = ascii_set("0123456789")

// Reads words such as `2d`, `1h30m` or `1h 30m`. Returns none if they aren't a length of time, or
// are too long a time to count.
pub fn parse(words: [Str]) -> Minutes? {
  if words.is_empty() { return none }
  var total = 0
  for word in words {
    var rest = word
    while not rest.is_empty() {
      end = rest.skip(0, digits)
      count = try rest[..end].to_int()
      unit = try Unit.all.first_where(unit => rest[end..].starts_with(unit.letter))
      total = try total.checked_add(try count.checked_mul(unit.minutes))
      rest = rest[end + 1..]
    }
  }

  total
}

// As in "26:05".
pub fn clock(time: Minutes) -> Text { "{time / 60}:{(time % 60).zero_pad(2)}" }

// Reads a word such as `26:05`. Returns none if it isn't a time, or is too late a time to count.
pub fn parse_clock(word: Str) -> Minutes? {
  (before, some(after)) = word.cut(':') else return none
  hours = try before.parse_digits(10)
  minutes = try after.parse_digits(10)
  if after.size != 2 or minutes >= 60 { return none }
  (try hours.checked_mul(60)).checked_add(minutes)
}

// As in "1d 2h 5m".
pub fn describe(length: Minutes) -> Text {
  if length == 0 { return "0m" }
  var parts = List<Text>(), rest = length
  for unit in Unit.all {
    if rest >= unit.minutes { parts.push("{rest / unit.minutes}{unit.letter}") }
    rest %= unit.minutes
  }

  parts.join(" ")
}

expect parse(["2d"]) == 2880 and parse(["1h30m"]) == 90 and parse(["1h", "30m"]) == 90
expect parse(["0m"]) == 0
expect parse([each("5", "h", "-1h", "+1h", "1.5h", "1hh", "1h30", "5s", "1é")]) is none
expect parse([]) is none and parse(["1", "30m"]) is none
expect parse(["9223372036854775807m", "1m"]) is none and parse(["9223372036854775807h"]) is none
expect clock(0) == "0:00" and clock(1565) == "26:05"
expect parse_clock("0:00") == 0 and parse_clock("06:00") == 360 and parse_clock("37:59") == 2279
expect parse_clock("0".repeat(40) + "6:05") == 365
expect parse_clock(each("6", "6h", "6:", ":00", "6:5", "6:60", "6:000", "6:00:00", "6:00h")) is none
expect parse_clock(each("+6:00", "-0:00", "6:+5", "6:-0", "1_0:00", "6.5:00", "٦:00")) is none
expect parse_clock("153722867280912930:07") == Int.max_value()
expect parse_clock(each("153722867280912930:08", "153722867280912931:00")) is none
expect describe(1565) == "1d 2h 5m" and describe(120) == "2h"

test "a length reads back as it's described" (length: Minutes) {
  expect parse(describe(length).words().list()) == length
}

test "a time reads back as the report prints it" (time: Minutes) {
  expect parse_clock(clock(time)) == time
}
