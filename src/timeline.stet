// A value that's looked at once at the start, and again after every move. Only changes are kept.

// `move` counts from 1, and 0 is the start.
pub data Change<T> { move: Size, value: T }

pub type Timeline<T> { pub readonly changes: List<Change<T>> = [], pub readonly looks: Size = 0 }
  claim every change in @changes { change.move < @looks }

pub fn Timeline.new<T>() -> Timeline<T> {
  claim result.looks == 0

  Timeline {}
}

// What a reader of these changes would take the value to be just after a move.
pub spec fn value_after<T: Copy>(changes: [Change<T>], move: Int) -> T? {
  claim if result is some(value) { changes.any(change => change.value == value) }

  last = try changes.last()
  if last.move <= move { last.value } else { value_after(changes[..changes.size - 1], move) }
}

pub fn Timeline.record<T: Equal + Copy>(edit self, take value: T) {
  claim @looks == old @looks + 1
  claim value_after(@changes, old @looks) == old value
  claim every move in 0..old @looks {
    value_after(@changes, move) == value_after(old @changes, move)
  }

  is_unchanged = @changes.last() is some(last) and last.value == value
  if not is_unchanged { @changes.push(Change { move: @looks, value }) }
  @looks += 1
}

test "only changes are kept, however brief" {
  var timeline = Timeline<Int>.new()
  for value in [5, 5, 7, 5, 5] { timeline.record(value) }
  expect timeline.changes.map(change => (change.move, change.value)) == [(0, 5), (2, 7), (3, 5)]
}
