import ./lapses { Log, Occasion }
import ./model/random_plans { random_world }
import ./model/slow_rehearsal { Snapshot, rehearse_slowly }
import ./parser
import ./shorthand { plan_of }
import ./timeline { Timeline }

fn moves_of(lines: Str) -> List<Text> {
  plan = plan_of(lines)
  rehearse(plan).journal.moves.map(move => sentence(plan, move))
}

fn sentence(plan: Plan, move: Move) -> Text {
  "{plan.name(move.actor)} {move.verb.name} {plan.name(move.partner)}"
}

fn names(plan: Plan, places: [Place]) -> List<Text> { places.map(place => "{plan.name(place)}") }

test "a move needs both sides" {
  expect moves_of("crate a; enter b; vehicle b; admit a") == ["a enters b"]
  expect moves_of("crate a; enter b; vehicle b") == []
  expect moves_of("crate a; vehicle b; admit a") == []
  expect moves_of("vehicle b; release a; crate a in b; leave b") == ["a leaves b"]
  expect moves_of("vehicle b; crate a in b; leave b") == []
  expect moves_of("vehicle b; release a; crate a in b") == []
}

test "a consent for another place, of another kind or further down the script won't do" {
  expect moves_of("crate a; enter b; vehicle b; admit c; crate c") == []
  expect moves_of("crate a; enter b; vehicle b; release a") == []
  expect moves_of("crate a; enter b; vehicle b; admit c; admit a; crate c") == []
}

test "a move goes through one wall, however willing both sides are" {
  expect moves_of("site s; crate a in s; enter b; vehicle b; admit a") == []
  expect moves_of("site s; release a; vehicle b in s; crate a in b; leave s") == []
}

test "a place can't enter what it holds, and two can't enter each other" {
  expect moves_of("crate a; enter b; crate b in a; admit a") == []
  expect moves_of("crate a; enter b; admit b; crate b; admit a; enter a") == ["a enters b"]
}

test "a consent to anyone serves one, and a tie goes to whoever is declared first" {
  expect moves_of("site s; admit anyone; crate a; enter s; crate b; enter s") == ["a enters s"]
  expect moves_of("site s; admit b; admit anyone; crate a; enter s; crate b; enter s")
    == ["b enters s", "a enters s"]
}

test "a container is opened with its consent, by whoever is beside it or holds it" {
  expect moves_of("person p; open c; crate c; yield to p") == ["p opens c"]
  expect moves_of("site s; open c; crate c in s; yield to anyone") == ["s opens c"]
  expect moves_of("person p; open c; crate c") == []
  expect moves_of("person p; open c; crate c; admit p") == []
  expect moves_of("crate c; yield to p; person p in c; open c") == []
  expect moves_of("person p; open c; vehicle v; crate c in v; yield to p") == []
}

fn times(journal: Journal) -> List<Int> { journal.scenes.map(scene => scene.time) }

fn times_of(lines: Str) -> List<Int> {
  journal = rehearse(plan_of(lines)).journal
  List.filled_by(journal.moves.size, index => journal.time_of(index + 1))
}

test "waits run side by side, and a move comes when the later side is ready" {
  expect times_of("crate a; wait 1h; enter b; vehicle b; wait 45m; admit a") == [60]
  expect times_of("crate a; wait 1h; enter b; vehicle b; wait 45m; wait 45m; admit a") == [90]
}

test "a wait begins when its step is reached" {
  expect times_of("crate a; enter b; wait 5m; leave b; vehicle b; wait 1h; admit a; release a")
    == [60, 65]
}

test "waits that end together leave a tie to the order of declaration" {
  expect moves_of(
    "site s; admit anyone; crate a; wait 5m; wait 5m; enter s; crate b; wait 10m; enter s"
  ) == ["a enters s"]
}

test "a wait until a time ends then, whatever came before it" {
  drive = each("0m", "5h 59m", "6h")
  lines = "crate a; wait {drive}; wait until 6:00; enter b; wait 5m; leave b"
  expect times_of("{lines}; vehicle b; admit a; release a") == [360, 365]
}

test "whoever comes late to a time goes on at once, and the clock doesn't run back" {
  lines = "crate a; enter b; wait until 6:00; wait 90m; leave b; wait until 1:00"
  outcome = rehearse(plan_of("{lines}; vehicle b; wait 7h; admit a; release a"))
  expect times(outcome.journal) == [0, 420, 510]
  expect outcome.ending.now == 510 and outcome.waiting.is_empty() and not outcome.went_well()
  expect outcome.missed.map(miss => (miss.due, miss.came)) == [(360, 420), (60, 510)]
}

test "a time isn't missed by a place that never comes to it" {
  outcome = rehearse(plan_of("crate a; wait 2h; admit anyone; wait until 1:00"))
  expect outcome.missed == [] and outcome.waiting == [0]
}

test "a wait until a time ends before that minute's moves, even for a latecomer" {
  time = each("1:00", "2:00")
  lines = "site s; admit anyone; crate a; wait 2h; wait until {time}; enter s"
  expect moves_of("{lines}; crate b; wait 2h; enter s") == ["a enters s"]
}

test "a cue counts any depth, and may be that something has gone" {
  lines = """
    person p; wait until a in b; enter s; wait until a not in b; leave s
    site s; admit p; release p
    vehicle b; admit c; release c
    crate c; wait 1h; enter b; wait 1h; leave b
    artwork a in c
    """
  expect moves_of(lines) == ["c enters b", "p enters s", "c leaves b", "p leaves s"]
  expect times_of(lines) == [60, 60, 120, 120]
}

test "a cue is noticed even if the next move undoes it" {
  lines = "crate a; enter b; leave b; vehicle b; admit a; release a; site s; wait until a in b"
  expect rehearse(plan_of(lines)).waiting == []
}

test "the clock can run to its very end" {
  wait = each("wait 9223372036854775807m", "wait until 153722867280912930:07")
  expect times_of("crate a; {wait}; enter b; vehicle b; admit a") == [Int.max_value()]
}

fn value_at<T: Equal + Copy>(timeline: Timeline<T>, move: Int) -> T {
  change = timeline.changes.last_where(change => change.move <= move) else panic("it has a start")
  change.value
}

fn is_met_after(log: Log, move: Int) -> Bool {
  lapse = log.lapses.last_where(lapse => is_by(lapse.broken, move)) else return true
  lapse.restored is some(end) and is_by(end, move)
}

fn is_by(occasion: Occasion, move: Int) -> Bool {
  occasion.move < move or (occasion.move == move and occasion.emptied is none)
}

fn as_snapshots(plan: Plan, journal: Journal) -> List<Snapshot> {
  List.filled_by(journal.moves.size + 1, at => Snapshot {
    time: journal.time_of(at),
    occasion: if at == 0 { "start" } else { "move {at}" },
    move: if at == 0 { "" } else { sentence(plan, journal.moves[at - 1]) },
    artworks: journal.custody.map(custody => names(plan, value_at(custody.enclosing, at))),
    needs_met: journal.inspections.map(inspection => is_met_after(inspection.log, at)),
  })
}

test "a rehearsal agrees with the model after every move" (seed: Int) {
  world = random_world(seed)
  plan = parser.parse(world.plan_text())
  outcome = rehearse(plan)
  expected = rehearse_slowly(world)

  // What happens between the moves is compared in the report's tests.
  expect as_snapshots(plan, outcome.journal)
    == expected.snapshots.filter(snapshot => snapshot.occasion != "hold")
  expect outcome.ending.now == expected.end_time
  expect names(plan, outcome.waiting) == expected.waiting().map(thing => thing.name)
  expect outcome.went_well() == expected.went_well()
}

test "the verdict is the model's when no breach can decide it" (seed: Int) {
  world = random_world(seed).without_needs()
  expect rehearse(parser.parse(world.plan_text())).went_well() == rehearse_slowly(world).went_well()
}

test "holds and allowances change no move, custody history or ending time" (seed: Int) {
  lines = random_world(seed).plan_text().lines().map(line => "{line}")
  bare =
    lines.filter(line => not line.starts_with("holds")).map(line => "{line.cut_text(" except ").0}")
  full = rehearse(parser.parse(lines.join("\n")))
  plain = rehearse(parser.parse(bare.join("\n")))
  expect full.journal.moves == plain.journal.moves and times(full.journal) == times(plain.journal)
  expect full.journal.custody == plain.journal.custody
  expect full.ending.now == plain.ending.now and full.waiting == plain.waiting
}

test "the random plans include long journeys that finish, and ones that get stuck" {
  outcomes = List.filled_by(100, seed => rehearse_slowly(random_world(seed)))
  long = outcomes.filter(outcome => outcome.snapshots.count(each => each.occasion != "hold") > 10)
  expect long.count(outcome => outcome.waiting().is_empty()) >= 10
  expect long.count(outcome => not outcome.waiting().is_empty()) >= 10
}
