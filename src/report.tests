import ./model/random_plans { random_world }
import ./model/plain_report { model_report }
import ./model/world { World }
import ./parser
import ./rehearsal
import ./shorthand { plan_of }

// Returns the lines under one title.
fn section_of(title: Str, lines: Str) -> List<Text> {
  plan = plan_of(lines)
  text = describe(plan, rehearsal.rehearse(plan))
  body = text.cut_text("{title}\n").1 else return []
  body.cut_text("\n\n").0.lines().map(line => "{line.trim()}")
}

test "a deadlock shows where each side is stuck" {
  expect section_of("Left waiting", "crate a; enter b; crate b; enter a") == [
    "a is stuck at `enter b` (line 2)",
    "b is at `enter a` (line 4)",
    "b is stuck at `enter a` (line 4)",
    "a is at `enter b` (line 2)",
  ]
}

test "a partner may be out of reach, finished or missing" {
  expect section_of("Left waiting", "site s; crate a in s; enter b; vehicle b")
    == ["a is stuck at `enter b` (line 3)", "out of reach: a is in s, and b is outside"]
  expect section_of("Left waiting", "site s; crate a in s; leave s")
    == ["a is stuck at `leave s` (line 3)", "s has nothing more to do"]
  expect section_of("Left waiting", "site s; admit anyone")
    == ["s is stuck at `admit anyone` (line 2)", "nobody within reach is asking"]
}

test "custody follows an artwork whenever anything around it moves, and only then" {
  plan = """
    site museum; release truck
    vehicle truck in museum; admit case; admit driver; leave museum
    person driver in museum; enter truck
    crate case in museum; enter truck
    artwork nude in case
    artwork bust
    """
  expect section_of("Custody of nude", plan) == [
    "0:00  start   in case in museum",
    "0:00  move 1  in case in truck in museum",
    "0:00  move 3  in case in truck",
  ]
  expect section_of("Custody of bust", plan) == ["0:00  start  outside"]
  expect section_of("Custody of case", plan) == []
}

test "opening takes off one layer, and the container can be packed again" {
  plan = """
    site store; open case
    crate case in store; yield to store; admit bust
    crate tray in case
    artwork nude in tray
    artwork bust in case; enter case
    """
  expect section_of("Custody of nude", plan)
    == ["0:00  start   in tray in case in store", "0:00  move 1  in tray in store"]
  expect section_of("Custody of bust", plan) == [
    "0:00  start   in case in store",
    "0:00  move 1  in store",
    "0:00  move 2  in case in store",
  ]
}

test "a cue that never came shows where its subject ended up" {
  expect section_of("Left waiting", "site s; wait until a in s; vehicle v; crate a in v")
    == ["s is stuck at `wait until a in s` (line 2)", "a is in v"]
}

test "each breach is reported, whether it's brief, long or never mended" {
  plan = """
    condition cool
    site store; provides cool; release case; admit case; release case
    vehicle truck; provides cool; admit case; release case
    crate case in store
    leave store; enter truck; wait 1h; leave truck; wait 90m; enter store; leave store
    artwork nude in case; needs cool
    """
  expect section_of("Broken conditions", plan) == [
    "nude needs cool (line 20)",
    "0:00  move 1  broken when case leaves store",
    "0:00  move 2  restored when case enters truck, a moment later",
    "1:00  move 3  broken when case leaves truck",
    "2:30  move 4  restored when case enters store, 1h 30m later",
    "2:30  move 5  broken when case leaves store, and never restored",
  ]
}

test "opening a crate takes away its protection, and a need that's kept isn't mentioned" {
  plan = """
    condition damp; condition guard
    site dock; provides damp; provides guard; open case
    crate case in dock; blocks damp; yield to dock
    artwork nude in case; needs guard; avoids damp
    """
  expect section_of("Broken conditions", plan) == [
    "nude avoids damp (line 12)",
    "0:00  move 1  broken when dock opens case, and never restored",
  ]
}

test "a truck that leaves without the courier is a breach" {
  plan = """
    site depot; release truck
    person anna in depot; wait 5m; enter truck
    vehicle truck in depot; leave depot; admit anna
    artwork nude in truck; needs anna within 1 wall
    """
  expect section_of("Broken conditions", plan) == [
    "nude needs anna within 1 wall (line 10)",
    "0:00  move 1  broken when truck leaves depot, and never restored",
  ]
}

test "a reserve serves any depth, and stays behind when its place is opened" {
  plan = """
    condition cool
    site store; provides cool; release case
    crate case in store; holds cool for 1h; leave store; yield to anna; admit nude
    crate tray in case; release nude
    artwork nude in tray; needs cool; wait 40m; leave tray; enter case
    person anna; wait 30m; open case
    """
  expect section_of("Broken conditions", plan) == [
    "nude needs cool (line 13)",
    "0:30  move 2  broken when anna opens case",
    "0:40  move 4  restored when nude enters case, 10m later",
    "1:00  hold    broken when case runs out of cool, and never restored",
  ]
}

test "a reserve can run out at the clock's very end" {
  plan = """
    condition cool
    site store; provides cool; release outer
    crate outer in store; holds cool for 4611686018427387903m; wait 1m; leave store
    crate inner in outer; holds cool for 4611686018427387903m
    artwork nude in inner; needs cool
    """
  expect section_of("Broken conditions", plan) == [
    "nude needs cool (line 12)",
    "153722867280912930:07  hold  broken when inner runs out of cool, and never restored",
  ]
}

fn report_of(world: World) -> Text {
  plan = parser.parse(world.plan_text())
  describe(plan, rehearsal.rehearse(plan))
}

test "the whole report is the model's" (seed: Int) {
  world = random_world(seed)
  expect report_of(world) == model_report(world)
}

// Spells the model's places and conditions with a mark in the middle and at the end.
fn respelled(text: Str, mark: Char) -> Text {
  var result = "{text}"
  for index, name in ["t0", "t1", "t2", "t3", "t4", "t5", "t6", "t7", "cool", "damp"] {
    result = result.replace(name, "N{mark}N{index}{mark}")
  }

  result
}

test "a name is any one word, and its spelling changes nothing else in the report" (seed: Int) {
  world = random_world(seed)
  text = world.plan_text()
  expected = model_report(world)
  for mark in List.filled_by(94, at => Char(u8(33 + at))) + "é№’—屏🖼".char_list() {
    plan = parser.parse(respelled(text, mark))
    expect describe(plan, rehearsal.rehearse(plan)) == respelled(expected, mark)
  }
}

test "the first random plans agree too, and between them say all that a report can" {
  var reports = ""
  for seed in 0..150 {
    drawn = random_world(seed)
    for world in [drawn.without_needs(), drawn] {
      report = model_report(world)
      expect report_of(world) == report
      reports += report
    }
  }

  phrases = [
    "opens",
    "  outside",
    "start   broken",
    "a moment later",
    "m later",
    ", 1d ",
    "never restored",
    "Allowed lapses",
    "hold    broken when",
    "hold    restored when",
    "runs out of cool, and never restored",
    "(a moment in all, allowed)",
    "m in all, allowed)",
    "m in all, too long)",
    "out of reach",
    "nothing more to do",
    " is at `",
    "nobody within reach",
    "stuck at `wait until",
    "\n1 move,",
    "1 breach,",
    "no breaches, nobody left",
    "breaches, 2 left",
    ", 1m late",
    "no breaches, 1 missed time, nobody left",
    "missed times, 2 left",
  ]
  for phrase in phrases { expect reports.contains(phrase) }
}
