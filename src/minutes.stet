// The rehearsal's time, which is counted in whole minutes from its start.

pub type Minutes = Int where it >= 0

table Unit | letter: Str | minutes: Int {
  day      | "d"         | 1440
  hour     | "h"         | 60
  minute   | "m"         | 1
}

const digits = ascii_set("0123456789")

// Reads words such as `2d`, `1h30m` or `1h 30m`. Returns none if they aren't a length of time, or
// are too long a time to count.
pub fn parse(words: [Str]) -> Minutes? {
  if words.is_empty() { return none }
  var total = 0
  for word in words {
    var rest = word
    while not rest.is_empty() {
      end = rest.skip(0, digits)
      count = try rest[..end].to_int()
      unit = try Unit.all.first_where(unit => rest[end..].starts_with(unit.letter))
      total = try total.checked_add(try count.checked_mul(unit.minutes))
      rest = rest[end + 1..]
    }
  }

  total
}

// As in "26:05".
pub fn clock(time: Minutes) -> Text { "{time / 60}:{(time % 60).zero_pad(2)}" }

// As in "1d 2h 5m".
pub fn describe(length: Minutes) -> Text {
  if length == 0 { return "0m" }
  var parts = List<Text>(), rest = length
  for unit in Unit.all {
    if rest >= unit.minutes { parts.push("{rest / unit.minutes}{unit.letter}") }
    rest %= unit.minutes
  }

  parts.join(" ")
}

expect parse(["2d"]) == 2880 and parse(["1h30m"]) == 90 and parse(["1h", "30m"]) == 90
expect parse(["0m"]) == 0
expect parse([each("5", "h", "-1h", "+1h", "1.5h", "1hh", "1h30", "5s", "1é")]) is none
expect parse([]) is none and parse(["1", "30m"]) is none
expect parse(["9223372036854775807m", "1m"]) is none and parse(["9223372036854775807h"]) is none
expect clock(0) == "0:00" and clock(1565) == "26:05"
expect describe(1565) == "1d 2h 5m" and describe(120) == "2h"

test "a length reads back as it's described" (length: Minutes) {
  expect parse(describe(length).words().list()) == length
}
