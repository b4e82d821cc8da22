import random
import unicode
import ./model/random_plans { random_world }
import ./plan { Action, Allowance, Cue, Kind, Party }

fn actions(party: Party) -> List<Action> { party.script.map(step => step.action) }

fn mistakes_in(text: Str) -> List<Text> {
  _ = parse(text) catch e {
    return e.mistakes.map(mistake => {
      if mistake.line is some(line) { "{line}: {mistake.message}" } else { mistake.message }
    })
  }

  []
}

test "places get their holders and scripts, and may name places further down" {
  plan = parse("""
    # A loan.
    site musée
      release   truck  # at last
      admit anyone

    vehicle truck in musée
      leave musée
      enter musée
    """)
  expect plan.parties.map(party => (party.name, party.kind))
    == [("musée", :site), ("truck", :vehicle)]
  expect plan.start.holders == [none, 0]
  expect actions(plan.parties[0]) == [:release(:only(1)), :admit(:anyone)]
  expect actions(plan.parties[1]) == [:leave(0), :enter(0)]
  expect plan.parties[0].script[0].source == Source { line: 3, text: "release truck" }
}

test "a byte-order mark, tabs and CR LF are read past" {
  plan = parse("\u{feff}site a\r\n\tadmit\tb\r\ncrate b\r\n")
  expect actions(plan.parties[0]) == [:admit(:only(1))]
}

test "any kind of space separates words, and may indent a line" {
  space = each("\u{a0}", "\u{2009}", "\u{202f}", "\u{3000}")
  plan = parse("site dock\nartwork bust{space}in{space}dock")
  expect plan.name(1) == "bust" and plan.start.holders == [none, 0]
  expect mistakes_in("crate a\n{space}wait 1m{space}# A note.\n{space}\n") == []
}

test "a comment ends with its line, however lines end" {
  end = each("\n", "\r\n", "\r", "\n\u{c}")
  expect mistakes_in("# A loan.{end}fly{end}") == ["2: no statement begins with `fly`"]
}

test "a comment ends at a word processor's line break too" {
  plan = parse("condition damp\nartwork bust  # Plaster.\u{2028}avoids damp")
  expect plan.needs.map(need => need.demand) == [:absent("damp")]
}

test "a comment ends just where Unicode says that a line does" {
  for code in 0..=0xffff {
    char = Char.of(u32(code)) else continue

    // Whitespace is either a gap in a line, or the end of one.
    is_gap = char == '\t' or unicode.category(char) == :space_separator
    ends_line = char.is_space() and not is_gap
    expected: List<Text> = if ends_line { ["2: no statement begins with `fly`"] } else { [] }
    expect (code, mistakes_in("# Plaster.{char}fly\nsite dock")) == (code, expected)
  }
}

test "a # inside a word is part of it" {
  plan = parse("site dock\nartwork lot#12 in dock # on loan")
  expect plan.name(1) == "lot#12" and plan.start.holders == [none, 0]
  expect mistakes_in("crate case#1\nvehicle truck\nadmit case#2")
    == ["3: nothing named `case#2` is declared"]
}

test "a word that begins with # is no name for a place or a condition" {
  kind = each("crate", "condition")
  expect mistakes_in("{kind} #12")
    == ["1: `#12` can't be a name, and a comment needs a space after its `#`"]
}

test "a # that stands alone begins a comment, even before a number" {
  plan = parse("site dock\nartwork lot # 12 in dock")
  expect plan.name(1) == "lot" and plan.start.holders == [none, none]
}

test "a faulty declaration is refused" {
  expect mistakes_in("crate") == ["1: expected `crate NAME` or `crate NAME in PLACE`"]
  expect mistakes_in("site a\ncrate b on a")
    == ["2: expected `crate NAME` or `crate NAME in PLACE`"]
  expect mistakes_in("artwork a\nartwork a") == ["2: `a` is already declared, on line 1"]
  expect mistakes_in("crate a in b") == ["1: nothing named `b` is declared"]
  word = each("anyone", "in", "not", "outside")
  expect mistakes_in("person {word}")
    == ["1: `{word}` is a word of the language, so it can't be a name"]
  code = each("\u{1b}[2J", "\u{202e}")
  expect mistakes_in("site a{code}") == ["1: this line has a control character in it"]
}

test "nothing can start inside itself" {
  expect mistakes_in("crate a in a") == ["1: `a` has to be declared above what it holds"]
  expect mistakes_in("crate a in b\ncrate b in a")
    == ["1: `b` has to be declared above what it holds"]
}

test "a faulty step is refused" {
  expect mistakes_in("admit anyone")
    == ["1: this line needs a declaration above it, such as `crate NAME`"]
  expect mistakes_in("crate a\nenter") == ["2: expected `enter PLACE`"]
  expect mistakes_in("crate a\nadmit b c") == ["2: expected `admit NAME` or `admit anyone`"]
  expect mistakes_in("crate a\nleave a") == ["2: `a` can't name itself here"]
  expect mistakes_in("crate a\nyield anyone")
    == ["2: expected `yield to NAME` or `yield to anyone`"]
  expect mistakes_in("crate a\nfly home") == ["2: no statement begins with `fly`"]
}

test "a place can't be its own partner" {
  verb = each("enter", "admit", "leave", "release", "open", "yield to")
  expect mistakes_in("crate a\n{verb} a") == ["2: `a` can't name itself here"]
}

test "a place has one line at most for each condition" {
  first = each("provides damp", "blocks damp")
  second = each("provides damp", "blocks damp", "holds damp for 1h")
  expect mistakes_in("condition damp\ncrate a\n{first}\n{second}")
    == ["4: `a` already provides or blocks `damp`"]
  expect mistakes_in("condition damp\ncrate a\nholds damp for 2h\n{second}")
    == ["4: `a` already holds `damp`"]
}

test "every mistake is reported, and one doesn't cause others" {
  expect mistakes_in("crate a in nowhere\nadmit b\ncrate b in a\nenter c")
    == ["1: nothing named `nowhere` is declared", "4: nothing named `c` is declared"]
}

test "the lines under a repeated or nameless declaration aren't taken for another place's" {
  expect mistakes_in("crate a\nvehicle b\ncrate a\nenter b\nenter c")
    == ["3: `a` is already declared, on line 1", "5: nothing named `c` is declared"]
  expect mistakes_in("condition dry\nsite s\nprovides dry\ncrate\nprovides dry")
    == ["4: expected `crate NAME` or `crate NAME in PLACE`"]
  expect mistakes_in("crate\nwait 1m") == ["1: expected `crate NAME` or `crate NAME in PLACE`"]
}

const until_forms = "`wait until NAME in PLACE`, `wait until NAME not in PLACE`, or a time that the clock can count, as in `wait until 6:00`"

test "a faulty wait is refused" {
  expect mistakes_in("crate a\nwait 5")
    == ["2: expected `wait until …`, or a time that the clock can count, as in `wait 1d 2h 30m`"]
  expect mistakes_in("crate a\nwait until a") == ["2: expected {until_forms}"]
  expect mistakes_in("crate a\nwait until a in a") == ["2: `a` is never inside itself"]
  expect mistakes_in("crate a\nwait 9223372036854775807m\ncrate b\nwait 1m")
    == ["4: the waits add up to more than the clock can count"]
}

test "a wait may give its time, and a time can still be a name" {
  plan = parse("crate 9:30\ncrate a\nwait until 9:30\nwait until 9:30 not in a")
  expect actions(plan.parties[1])
    == [:wait_until_time(570), :wait_until_cue(Cue { inner: 0, outer: 1, is_inside: false })]
}

test "any other form of time is refused" {
  time = each("", "6", "6:5", "6:60", "6h", "6 :00", "6:00 pm", "6:00 in", "153722867280912930:08")
  expect mistakes_in("crate a\nwait until {time}") == ["2: expected {until_forms}"]
}

test "a wait until a time counts in full toward the limit on waits and holds" {
  top = "condition dry\ncrate a\nwait until 153722867280912930:06"
  expect mistakes_in("{top}\n{each("wait 1m", "wait until 0:01", "holds dry for 1m")}") == []
  expect mistakes_in("{top}\n{each("wait 2m", "wait until 0:02")}")
    == ["4: the waits add up to more than the clock can count"]
  expect mistakes_in("{top}\nholds dry for 1m\nwait until 0:01")
    == ["5: the waits and holds add up to more than the clock can count"]
}

test "a misspelled or contradictory condition is refused" {
  verb = each("provides", "blocks", "needs", "avoids")
  expect mistakes_in("condition damp\ncrate a\n{verb} dmap") == ["3: no line says `condition dmap`"]
  expect mistakes_in("condition") == ["1: expected `condition NAME`"]
  expect mistakes_in("condition damp\ncrate a\nprovides damp\nblocks damp")
    == ["4: `a` already provides or blocks `damp`"]
}

test "a faulty distance is refused" {
  distance = each(
    "2",
    "-1 walls",
    "two walls",
    "2 miles",
    "9223372036854775808 walls",
    "99999999999999999999 walls",
  )
  expect mistakes_in("person p\nartwork a\nneeds p within {distance}")
    == ["3: expected `needs CONDITION` or `needs NAME within NUMBER walls`"]
  expect mistakes_in("artwork a\nneeds a within 1 wall") == ["2: `a` can't name itself here"]
}

test "any need may end in an allowance, whose times are written as for a wait" {
  need = each("needs dry", "avoids dry", "needs p within 1 wall")
  (ending, allowance) = each(
    ("except 15m at a time", Allowance { at_a_time: 15 }),
    ("except 1h 30m in all", Allowance { in_all: 90 }),
    ("except 0m at a time and 0m in all", Allowance { at_a_time: 0, in_all: 0 }),
    ("except 1d 1h1m at a time and 1h 30m in all", Allowance { at_a_time: 1501, in_all: 90 }),
  )
  needs = parse("condition dry\nperson p\nartwork a\n{need}\n{need} {ending}").needs
  expect needs[0].demand == needs[1].demand
  expect needs[0].allowance is none and needs[1].allowance == allowance
}

test "any other form of allowance is refused" {
  need = each("needs dry", "avoids dry", "needs p within 1 wall")
  ending = each(
    "",
    "15m",
    "at a time",
    "15 at a time",
    "-1m in all",
    "15m at a",
    "15m at a time and",
    "15m at a time and 1h",
    "15m at a time and in all",
    "15m at a time 1h in all",
    "15m at a time and 1h at a time",
    "15m at a time and except 1h in all",
    "15m at a time and 1h in all told",
    "1h in all and 15m at a time",
    "1h in all except 15m at a time",
    "9223372036854775808m in all",
  )
  expect mistakes_in("condition dry\nperson p\nartwork a\n{need} except {ending}") == [
    "4: expected `except TIME at a time`, `except TIME in all` or `except TIME at a time and TIME in all`",
  ]
}

test "the words of an allowance can still be names" {
  name = each("except", "within", "at", "a", "time", "and", "all")
  ending = each("", "except 5m in all")
  lines = "needs {name} {ending}\navoids {name} {ending}\nneeds {name} within 2 walls {ending}"
  needs = parse("condition {name}\nperson {name}\nartwork bust\n{lines}").needs
  expect needs.map(need => need.demand) == [:present(name), :absent(name), :near(0, 2)]
  expect needs.all(need => (need.allowance is none) == ending.is_empty())
}

test "a hold isn't a step, and its words can still be names" {
  plan = parse("""
    condition for
    condition holds
    site for
      holds for for 1d
    crate holds in for
      holds holds for 1m
      leave for
      holds for for 1h 30m
    """)
  expect actions(plan.parties[1]) == [:leave(0)]
  expect plan.holds.map(hold => (hold.place, hold.condition, hold.length))
    == [(0, "for", 1440), (1, "holds", 1), (1, "for", 90)]
  expect plan.find_hold(1, "for") == 2 and plan.find_hold(0, "holds") is none
}

test "any other form of hold is refused" {
  ending = each(
    "",
    "dry",
    "dry for",
    "dry 8h",
    "for 8h",
    "dry for 8",
    "dry for -1h",
    "dry dry for 8h",
    "dry for 8h except 1m in all",
    "dry for 9223372036854775808m",
  )
  expect mistakes_in("condition dry\ncrate a\nholds {ending}")
    == ["3: expected `holds CONDITION for TIME`, as in `holds climate for 8h`"]
}

test "a hold needs a place, a declared condition and some time" {
  expect mistakes_in("condition dry\nholds dry for 1h")
    == ["2: this line needs a declaration above it, such as `crate NAME`"]
  expect mistakes_in("crate a\nholds dry for 1h") == ["2: no line says `condition dry`"]
  expect mistakes_in("condition dry\ncrate a\nholds dry for {each("0m", "0d 0h")}")
    == ["3: a hold has to last at least a minute"]
}

test "holds count toward the limit on waits, and allowances don't" {
  most = "9223372036854775807m"
  (first, second) = each(
    ("wait {most}", "holds dry for 1m"),
    ("holds dry for {most}", "wait 1m"),
    ("holds dry for {most}", "holds cool for 1m"),
  )
  top = "condition dry\ncondition cool\ncrate a\n{first}"
  expect mistakes_in("{top}\n{second}")
    == ["5: the waits and holds add up to more than the clock can count"]
  expect mistakes_in("{top}\nneeds dry except {most} at a time and {most} in all") == []
}

test "a hold that's refused doesn't count toward that limit" {
  expect mistakes_in(
    "condition dry\ncrate a\nblocks dry\nholds dry for 9223372036854775807m\nwait 1m"
  ) == ["4: `a` already provides or blocks `dry`"]
}

test "case matters in names" {
  expect parse("crate a\ncrate A\nenter a").parties.map(party => party.name) == ["a", "A"]
  expect mistakes_in("crate a\ncrate b in A") == ["2: nothing named `A` is declared"]
  expect mistakes_in("condition dry\ncrate a\nneeds Dry") == ["3: no line says `condition Dry`"]
}

test "a word is the same however its accents were typed, and whatever unseen marks it picked up" {
  twin = each("bue\u{301}e", "\u{feff}buée", "buée\u{200b}", "bu\u{ad}ée", "bu\u{2060}ée")
  plan = parse("condition buée\ncondition {twin}\nsite dock\nprovides buée\navoids {twin}")
  expect plan.needs[0].demand == :absent(plan.parties[0].provides[0])
  expect mistakes_in("artwork buée\nartwork {twin}") == ["2: `buée` is already declared, on line 1"]
  expect mistakes_in("site buée\nartwork bust in {twin}") == []
}

test "files that each begin with a byte-order mark can be joined into one plan" {
  expect mistakes_in("\u{feff}site dock\n" + "\u{feff}# The crates.\ncrate a in dock\n") == []
}

test "conditions may be declared last, and their lines may come between steps" {
  plan = parse("site s\ncrate a\nwait 1m\nneeds dry\nblocks dry\ncondition dry\nenter s")
  expect actions(plan.parties[1]) == [:wait(1), :enter(0)]
  expect plan.parties[1].blocks == ["dry"]
  expect plan.needs.map(need => (need.place, need.demand)) == [(1, :present("dry"))]
}

test "spacing, comments and line endings change nothing" (seed: Int) {
  text = random_world(seed).plan_text()
  var rng = random.new(seed), messy = ""
  for line in text.lines() {
    gap = [" ", "\t", " \t  ", "\u{a0}", " \u{3000}"][rng.below(5)]
    comment = ["", " #", " # crate t0 # in t1", "\t#\u{a0}\u{1b} #é"][rng.below(4)]
    end = ["\n", "\r\n", "\r", "\u{b}", "\u{85}", "\u{2028}", "\u{2029}"][rng.below(7)]

    // No gap is over four wide, so nothing is misplaced.
    depth = rng.below(2) + if Kind.from_name(line.cut(' ').0) is none { 5 } else { 0 }
    messy += gap.repeat(depth) + line.replace(" ", gap) + comment + end
  }

  read = parse(messy)
  expected = parse(text)
  expect read.parties == expected.parties and read.needs == expected.needs
  expect read.start.holders == expected.start.holders
}

fn misplaced(line: Int, owner: Str) -> Text {
  "{line}: this line belongs to `{owner}`, so indent it further or move it"
}

const yard = "condition rain\nsite yard\n  artwork bust in yard"

test "a misplaced line gets one message, and no other line is faulted because of it" {
  line = each("provides rain", "holds rain for 1h", "wait 9223372036854775807m", "release bust")
  expect mistakes_in("{yard}\n  {line}\n    blocks rain\n    wait 1m") == [misplaced(4, "bust")]
}

test "a stray # or an unknown first word matters more than indentation" {
  expect mistakes_in("{yard}\n  crat case") == ["4: no statement begins with `crat`"]
  expect mistakes_in("{yard}\n  provides #rain")
    == ["4: `#rain` can't be a name, and a comment needs a space after its `#`"]
}

test "a faulty declaration can be nested, unless it has no name" {
  expect mistakes_in("{yard}\n  crate bust\n  wait 1m")
    == ["4: `bust` is already declared, on line 3", misplaced(5, "bust")]
  expect mistakes_in("{yard}\n{each("", "  ")}crate\n  wait 1m")
    == ["4: expected `crate NAME` or `crate NAME in PLACE`"]
}

test "indentation puts no place in another" {
  plan = parse("site yard\n  crate case\n    enter yard")
  expect plan.start.holders == [none, none] and actions(plan.parties[1]) == [:enter(0)]
}

test "however a plan is indented, just its misplaced lines are faulted" (seed: Int) {
  var rng = random.new(seed), statements = List<Text>()
  for line in random_world(seed).plan_text().lines() {
    statements.push(line)
    if rng.chance(0.2) {
      statements.push(["", "# A note.", "condition cool"][rng.below(3)])
    }
  }

  var text = "", expected = List<Text>()
  var places = List<(Text, Int)>()  // Each has its name and its indentation.
  for index, statement in statements {
    indent = rng.below(5)
    text += "\u{c}".repeat(rng.below(3))
    for _ in 0..indent { text += [" ", "\t", "\u{a0}", "\u{3000}"][rng.below(4)] }
    text += "{statement}\n"
    [verb, name, ..] = statement.words().list() else continue
    if verb is "#" | "condition" { continue }
    if Kind.from_name(verb) is not none {
      places.push((name, indent))
    } else if places.last() is some((owner, own)) and places.any(place => place.1 < own) {
      if indent <= own { expected.push(misplaced(index + 1, owner)) }
    }
  }

  expect mistakes_in(text) == expected
}

test "every line keeps its number, whatever ends it and whatever page breaks begin it" (seed: Int) {
  ends: List<Text> = ["\n", "\r\n", "\r", "\u{b}", "\u{c}", "\u{85}", "\u{2028}", "\u{2029}"]
  var rng = random.new(seed), expected = List<Text>()
  var text: Text = if rng.chance(0.5) { "\u{feff}" } else { "" }
  for number in 1..=30 {
    line = "\u{c}".repeat(rng.below(4)) + ["fly", "# A note.", " ", ""][rng.below(4)]
    if line.ends_with("fly") { expected.push("{number}: no statement begins with `fly`") }
    text += line

    // A form feed ends only a line with some other text, and an LF after a CR isn't a second end.
    has_text = line.chars.any(char => char != '\u{c}')
    usable =
      ends.filter(end => (end != "\u{c}" or has_text) and (end != "\n" or not text.ends_with("\r")))
    text += usable[rng.below(usable.size)]
  }

  expect mistakes_in(text + "site dock") == expected
}

// Each of these is wrong wherever it stands in a random plan. Most are one word from being right.
const faulty_lines: List<Text> = [
  "Enter t0",
  "enter",
  "enter nobody",
  "enter anyone",
  "enter t0 t1",
  "leave t0 now",
  "open t0 t1",
  "admit t0 t1",
  "release anyone t0",
  "yield t0",
  "yield for t0",
  "yield to t0 t1",
  "wait",
  "wait 5m t0",
  "wait 6:00",
  "wait until 6:60",
  "wait until 6:00 t0",
  "wait until t0 on t1",
  "wait until t0 in t1 t1",
  "wait until t0 not on t1",
  "wait until t0 in nobody",
  "wait until t0 not in t0",
  "needs cool damp",
  "needs t0",
  "needs t0 within 2",
  "needs t0 beyond 2 walls",
  "needs t0 within 2 walls t1",
  "avoids cool damp",
  "avoids t0 within 2 walls",
  "needs cool except",
  "needs cool except 5m",
  "needs cool but 5m at a time",
  "avoids cool except 5m in all t0",
  "needs t0 within 2 except 5m in all",
  "avoids t0 within 2 walls except 5m in all",
  "provides cool except 5m in all",
  "provides cool damp",
  "blocks",
  "holds cool",
  "holds cool for 0m",
  "holds t0 for 5m",
  "condition a b",
  "condition a\u{7}",
]

test "in any plan, just the faulty lines are reported" (seed: Int) {
  var rng = random.new(seed), lines = List<Text>(), expected = List<Text>()
  for line in random_world(seed).plan_text().lines() {
    if rng.chance(0.1) { lines.push(["", "# A note."][rng.below(2)]) }
    if rng.chance(0.2) {
      lines.push(faulty_lines[rng.below(faulty_lines.size)])
      expected.push("{lines.size}")
    }

    lines.push(line)
  }

  expect mistakes_in(lines.join("\n")).map(mistake => "{mistake.cut(':').0}") == expected
}

test "a faulty declaration is the only mistake, whatever good lines are under it" (seed: Int) {
  var rng = random.new(seed), scripts = List<List<Text>>()
  for line in random_world(seed).plan_text().lines() {
    if scripts.is_empty() or Kind.from_name(line.cut(' ').0) is not none { scripts.push([]) }
    scripts[scripts.size - 1].push(line)
  }

  // The first script has only the conditions. After each, some place's lines come a second time.
  var lines = List<Text>(), expected = List<Text>()
  for at, script in scripts {
    lines += script
    repeated = rng.between(1, scripts.size - 1)
    faults: List<Text> = ["crate", "crate new{at} in nowhere", "crate new{at} on t0"]
    is_repeat = repeated <= at and rng.chance(0.5)
    lines.push(if is_repeat { scripts[repeated][0] } else { faults[rng.below(faults.size)] })
    expected.push("{lines.size}")
    lines.extend(scripts[repeated][1..])
  }

  expect mistakes_in(lines.join("\n")).map(mistake => "{mistake.cut(':').0}") == expected
}

// In a declaration the word comes after the name, which other lines rely on.
test "a word that begins with # faults its own line and no other, wherever it stands" (seed: Int) {
  var rng = random.new(seed), lines = List<Text>(), expected = List<Text>()
  for line in random_world(seed).plan_text().lines() {
    var words = line.words().list()
    if rng.chance(0.3) {
      stray = ["#12", "#note", "##", "#t0", "#é#", "#\u{1b}"][rng.below(6)]
      declares = words[0] == "condition" or Kind.from_name(words[0]) is not none
      words.insert(rng.between(if declares { 2 } else { 1 }, words.size), stray)
      words.push(["", "more words", "#13", "# A note."][rng.below(4)])
      expected.push(
        "{lines.size + 1}: `{stray}` can't be a name, and a comment needs a space after its `#`"
      )
    }

    lines.push(words.join(" "))
  }

  expect mistakes_in(lines.join("\n")) == expected
}

fn clash(line: Int, name: Str, earlier_line: Int, earlier: Str) -> Text {
  "{line}: `{name}` differs only in capitals from `{earlier}`, on line {earlier_line}"
}

// Any two in a row differ only in capitals. No two from different rows do.
const spellings: List<List<Text>> = [
  ["damp", "Damp", "DAMP", "dAmP"],
  ["buée", "Buée", "BUÉE"],
  ["buee", "BUEE"],
  ["сырость", "Сырость", "СЫРОСТЬ"],
  ["ατμός", "Ατμός", "ΑΤΜΌΣ"],
  ["ατμος", "ΑΤΜΟΣ"],
  ["stoß-1", "Stoß-1", "STOSS-1", "STOß-1"],
  ["maße", "Maße", "MAẞE"],
  ["masse", "Masse"],
  ["ışık", "Işık", "IŞIK"],
  ["kir", "Kir", "KİR"],
  ["kır", "Kır"],
  ["湿気"],
]

test "just the conditions that were spelled otherwise above are faulted" (seed: Int) {
  var rng = random.new(seed), lines: List<Text> = ["site dock"], expected = List<Text>()
  var declared = List<(Int, Text, Int)>()  // Each has its row, its name and its line.
  for _ in 0..rng.below(30) {
    row = rng.below(spellings.size)
    name = spellings[row][rng.below(spellings[row].size)]
    lines += ["needs {name}", "condition {name}", "avoids {name}"]
    line = lines.size - 1
    if declared.first_where(other => other.0 == row and other.1 != name) is some(first) {
      expected.push(clash(line, name, first.2, first.1))
    }

    declared.push((row, name, line))
  }

  expect mistakes_in(lines.join("\n")) == expected
}

test "a spelling that's declared again is faulted only once another has come above it" {
  expect mistakes_in("condition dry\ncondition dry\ncondition Dry\ncondition dry\nsite dock")
    == [clash(3, "Dry", 1, "dry"), clash(4, "dry", 3, "Dry")]
}

test "a letter of any alphabet can't be told from its capital" {
  for code in 0..=0x1ffff {
    char = Char.of(u32(code)) else continue
    if not unicode.is_lower(char) and not unicode.is_upper(char) { continue }
    name = unicode.nfc("{char}")
    for recased in [unicode.upper(name), unicode.lower(name), "{unicode.title_char(char)}"] {
      other = unicode.nfc(recased)
      expected: List<Text> = if other == name { [] } else { [clash(2, other, 1, name)] }
      expect mistakes_in("condition {name}\ncondition {other}\nsite dock") == expected
    }
  }
}
