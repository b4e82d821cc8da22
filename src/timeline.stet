// A value that's looked at once at the start, and again after every move. Only changes are kept.

// `move` counts from 1, and 0 is the start.
pub data Change<T> { move: Size, value: T }

pub type Timeline<T: Equal + Copy> {
  pub readonly changes: List<Change<T>> = [],
  pub readonly looks: Size = 0,
}
  claim every change in @changes { change.move < @looks }
  claim every at in 1..@changes.size { @changes[at - 1].move < @changes[at].move }

  // The report prints the changes themselves, so each has to be true, and they have to be just the
  // start and the moves that made a difference.
  claim every change in @changes { value_after(@changes, change.move) == change.value }
  claim @changes.map(change => Int(change.move))
    == range_list(0, @looks).filter(move => is_news(@changes, move))

pub fn Timeline.new<T: Equal + Copy>() -> Timeline<T> {
  claim result.looks == 0

  Timeline {}
}

// What a reader of these changes would take the value to be just after a move.
pub spec fn value_after<T: Copy>(changes: [Change<T>], move: Int) -> T? {
  claim if result is some(value) { changes.any(change => change.value == value) }

  last = try changes.last()
  if last.move <= move { last.value } else { value_after(changes[..changes.size - 1], move) }
}

pub spec fn is_news<T: Equal + Copy>(changes: [Change<T>], move: Int) -> Bool {
  move == 0 or value_after(changes, move) != value_after(changes, move - 1)
}

pub fn Timeline.record<T: Equal + Copy>(edit self, take value: T) {
  claim @looks == old @looks + 1
  claim value_after(@changes, old @looks) == old value
  claim every move in 0..old @looks {
    value_after(@changes, move) == value_after(old @changes, move)
  }

  spec before = @changes
  is_unchanged = @changes.last() is some(last) and last.value == value
  if not is_unchanged { @changes.push(Change { move: @looks, value }) }
  proof one_more_look(before, @changes, @looks)

  // This move is news just when it got an entry. Without this step, the search is a long one.
  prove is_news(@changes, @looks) == not is_unchanged
  @looks += 1
}

// The earlier moves are news just as they were, which leaves only the latest to account for.
proof fn one_more_look<T: Equal + Copy>(before: [Change<T>], after: [Change<T>], looks: Size) {
  require every move in 0..looks { value_after(after, move) == value_after(before, move) }
  claim range_list(0, looks + 1).filter(move => is_news(after, move))
    == range_list(0, looks).filter(move => is_news(before, move))
      + if is_news(after, looks) { [Int(looks)] } else { [] }

  filter_same(range_list(0, looks), move => is_news(before, move), move => is_news(after, move))
}

test "only changes are kept, however brief" {
  var timeline = Timeline<Int>.new()
  for value in [5, 5, 7, 5, 5] { timeline.record(value) }
  expect timeline.changes.map(change => (change.move, change.value)) == [(0, 5), (2, 7), (3, 5)]
}
