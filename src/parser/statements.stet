// Reads statements into a plan, a line at a time. Each is identified by its first word, and belongs
// to the nearest declaration above it.
import ./capitals
import ../minutes { Minutes }
import ../nest { Place }
import ../plan { Action, Allowance, Cue, Demand, Hold, Kind, Need, Partner, Plan, Source, Step }
import ./lines { BadLine, Keyword, Line, is_declaration, is_recognized }
import ./names { Declaration, find_conditions, find_declarations }

// Who the lines being read belong to. It's unknown under a declaration that added no place.
type Owner = nobody | unknown | known(Place)

pub type Parser {
  pub readonly declarations: Map<Text, Declaration>,
  conditions: Map<Text, Int>,  // Each has the first line that declares it.
  // The conditions by `capitals.key`, in the order of those lines.
  spellings: Map<Text, List<Text>>,
  pub readonly plan: Plan = Plan.new(),
  owner: Owner = :nobody,
  // Of the waits and the holds. No time can pass this, so none can overflow either.
  total_time: Minutes = 0,
}

const reserved_words: List<Text> = ["anyone", "in", "not", "outside"]

pub fn Parser.new(lines: [Line]) -> Parser {
  claim identical(result.declarations, find_declarations(lines)) and result.plan.parties.size == 0

  conditions = find_conditions(lines)
  spellings = conditions.keys().group_by(name => capitals.key(name))
  Parser { declarations: find_declarations(lines), conditions, spellings }
}

pub spec fn is_named(plan: Plan, place: Int, name: [u8]) -> Bool {
  plan.parties.get(place) is some(party) and party.name.bytes == name
}

// The place has the kind, the name and the holder that a line gives it.
pub spec fn is_as_declared(plan: Plan, place: Int, words: [Str]) -> Bool {
  is_declaration(words)
    and is_named(plan, place, words[1])
    and Kind.from_name(words[0]) == plan.parties[place].kind
    and match plan.start.holders[place] {
      none => words.size == 2
      some(holder) => words.size == 4 and is_named(plan, holder, words[3])
    }
}

// The plan has just the places that are declared up to this line, under their own numbers.
pub spec fn has_reached(plan: Plan, declarations: Map<Text, Declaration>, line: Int) -> Bool {
  plan.parties.size <= declarations.size and every name, declared in declarations {
    if declared.line <= line {
      is_named(plan, declared.place, name)
    } else {
      declared.place >= plan.parties.size
    }
  }
}

// No place has been removed, renamed or given another kind or holder.
spec fn keeps_places(before: Plan, after: Plan) -> Bool {
  before.parties.size <= after.parties.size and every place in 0..before.parties.size {
    after.parties[place].name == before.parties[place].name
      and after.parties[place].kind == before.parties[place].kind
      and after.start.holders[place] == before.start.holders[place]
  }
}

pub fn Parser.read_line(edit self, line: Line, take source: Source) {
  spec words = line.words

  claim identical(@declarations, old @declarations)
  claim keeps_places(old @plan, @plan)
  claim if succeeds { is_recognized(words) }

  // A name's first declaration adds its place, even if it's faulty, and no other line adds one.
  spec next = old @plan.parties.size
  spec is_first =
    is_declaration(words) and (old @declarations).get(words[1])?.line == old source.line
  claim @plan.parties.size == if is_first { next + 1 } else { next }
  claim if is_first { is_named(@plan, next, words[1]) }

  spec was_in_step = has_reached(old @plan, old @declarations, old source.line - 1)
  claim if succeeds and is_declaration(words) and was_in_step { is_as_declared(@plan, next, words) }

  // The report prints names and quotes lines, so they mustn't be able to steer a terminal.
  has_control = source.text.chars.any(char => char.is_unsafe_to_print())
  match line.role() {
    :blank => {}
    :declaration(kind, name) => @declare(kind, name, line.words[2..], source.line)
    :nameless(kind) => {
      @owner = :unknown
      fail expected_declaration(kind)
    }
    :condition => @check_spelling(one_word(line.words[1..], "`condition NAME`"), source.line)
    :statement(keyword) => @read_statement(keyword, line.words[1..], source)
    :unknown => fail BadLine { message: "no statement begins with `{line.words[0]}`" }
  }

  if has_control {
    fail BadLine { message: "this line has a control character in it" }
  }
}

fn Parser.declare(edit self, kind: Kind, name: Str, words: [Str], line: Int) {
  @owner = :unknown
  first = @declaration(name)
  if first.line != line {
    fail BadLine { message: "`{name}` is already declared, on line {first.line}" }
  }

  // Even a faulty declaration adds its place, so that the lines below it are judged fairly.
  @owner = :known(first.place)
  holder = @read_holder(kind, words, line) catch e {
    @plan.add_place(name, kind, none)
    fail e
  }

  @plan.add_place(name, kind, holder)
  if reserved_words.any(word => word == name) {
    fail BadLine { message: "`{name}` is a word of the language, so it can't be a name" }
  }
}

fn Parser.read_holder(self, kind: Kind, words: [Str], line: Int) -> Place? {
  if words.is_empty() { return none }
  ["in", name] = words else fail expected_declaration(kind)
  holder = @declaration(name)
  if holder.line >= line {
    fail BadLine { message: "`{name}` has to be declared above what it holds" }
  }

  holder.place
}

fn expected_declaration(kind: Kind) -> BadLine {
  expected("`{kind.name} NAME` or `{kind.name} NAME in PLACE`")
}

// If `damp` and `Damp` were both conditions, providing one wouldn't harm what avoids the other.
fn Parser.check_spelling(self, name: Str, line: Int) {
  for other in @spellings[capitals.key(name)] {
    other_line = @conditions[other]
    if other_line >= line { return }
    if capitals.are_the_only_difference(name, other) {
      fail BadLine {
        message: "`{name}` differs only in capitals from `{other}`, on line {other_line}",
      }
    }
  }
}

// Reads the words after a keyword. A statement is either a step, or applies for the whole journey.
fn Parser.read_statement(edit self, keyword: Keyword, words: [Str], take source: Source) {
  action: Action = match keyword {
    :provides | :blocks => return @read_effect(keyword, words)
    :holds => return @read_hold(words)
    :needs | :avoids => return @read_need(keyword, words, source)
    :enter => :enter(@other_place(one_word(words, "`enter PLACE`")))
    :admit => :admit(@partner(one_word(words, "`admit NAME` or `admit anyone`")))
    :leave => :leave(@other_place(one_word(words, "`leave PLACE`")))
    :release => :release(@partner(one_word(words, "`release NAME` or `release anyone`")))
    :open => :open(@other_place(one_word(words, "`open PLACE`")))
    :yield => {
      ["to", name] = words else fail expected("`yield to NAME` or `yield to anyone`")
      :yield_to(@partner(name))
    }
    :wait if words.first() == "until" => @read_wait_until(words[1..])
    :wait => :wait(@read_wait(words))
  }

  if @current() is some(place) { @plan.add_step(place, Step { action, source }) }
}

fn Parser.read_effect(edit self, keyword: Keyword, words: [Str]) {
  condition = @condition(one_word(words, "`{keyword.name} CONDITION`"))
  place = @current() else return
  @check_only_effect(place, condition)
  if keyword == :provides { @plan.provide(place, condition) } else { @plan.block(place, condition) }
}

fn Parser.read_hold(edit self, words: [Str]) {
  usage = expected("`holds CONDITION for TIME`, as in `holds climate for 8h`")
  [name, "for", ..] = words else fail usage
  length = minutes.parse(words[2..]) else fail usage
  if length == 0 {
    fail BadLine { message: "a hold has to last at least a minute" }
  }

  condition = @condition(name)
  owner = @current()
  if owner is some(place) { @check_only_effect(place, condition) }
  @count_time(length, "waits and holds")
  if owner is some(place) { @plan.add_hold(Hold { place, condition, length }) }
}

fn Parser.check_only_effect(self, place: Place, condition: Str) {
  party = @plan.parties[place]
  if party.provides.has(condition) or party.blocks.has(condition) {
    fail BadLine { message: "`{party.name}` already provides or blocks `{condition}`" }
  }

  if @plan.find_hold(place, condition) is not none {
    fail BadLine { message: "`{party.name}` already holds `{condition}`" }
  }
}

fn Parser.read_need(edit self, keyword: Keyword, words: [Str], take source: Source) {
  // The first word is a name, which may itself be `except`.
  end = match words {
    [_, "except", ..] => 1
    [_, "within", _, _, "except", ..] => 4
    else => words.size
  }

  demand = @read_demand(keyword, words[..end])
  allowance = if end < words.size { read_allowance(words[end + 1..]) } else { none }
  if @current() is some(place) { @plan.add_need(Need { place, demand, allowance, source }) }
}

fn read_allowance(words: [Str]) -> Allowance {
  usage = expected(
    "`except TIME at a time`, `except TIME in all` or `except TIME at a time and TIME in all`"
  )
  (length, rest) = cut_time(words) else fail usage
  match rest {
    ["at", "a", "time"] => Allowance { at_a_time: length }
    ["in", "all"] => Allowance { in_all: length }
    ["at", "a", "time", "and", ..] => {
      (total, ["in", "all"]) = cut_time(rest[4..]) else fail usage
      Allowance { at_a_time: length, in_all: total }
    }
    else => fail usage
  }
}

// Reads the time that comes before `at` or `in`, and returns the words after it too.
fn cut_time(words: [Str]) -> (Minutes, [Str])? {
  end = try words.find_where(word => word is "at" | "in")
  (try minutes.parse(words[..end]), words[end..])
}

fn Parser.read_demand(self, keyword: Keyword, words: [Str]) -> Demand {
  if keyword == :avoids {
    return :absent(@condition(one_word(words, "`avoids CONDITION`")))
  }

  if words is [name] { return :present(@condition(name)) }

  usage = expected("`needs CONDITION` or `needs NAME within NUMBER walls`")
  [name, "within", number, "wall" | "walls"] = words else fail usage
  walls = number.parse_digits(10) else fail usage
  :near(@other_place(name), Int.of(walls) else fail usage)
}

fn Parser.read_wait(edit self, words: [Str]) -> Minutes {
  length = minutes.parse(words)
    else fail expected("`wait until …`, or a time that the clock can count, as in `wait 1d 2h 30m`")
  @count_wait(length)
  length
}

// A time is one word and a cue is several, so a place can still be named `9:30`.
fn Parser.read_wait_until(edit self, words: [Str]) -> Action {
  if words is [word] and minutes.parse_clock(word) is some(time) {
    @count_wait(time)
    return :wait_until_time(time)
  }

  :wait_until_cue(@read_cue(words))
}

// The message leaves holds out until one has been counted, since the plan may have none.
fn Parser.count_wait(edit self, length: Minutes) {
  @count_time(length, if @plan.holds.is_empty() { "waits" } else { "waits and holds" })
}

fn Parser.count_time(edit self, length: Minutes, counted: Str) {
  @total_time = @total_time.checked_add(length)
    else fail BadLine { message: "the {counted} add up to more than the clock can count" }
}

fn Parser.read_cue(self, words: [Str]) -> Cue {
  (inner, outer, is_inside) = match words {
    [name, "in", place] => (name, place, true)
    [name, "not", "in", place] => (name, place, false)
    else => fail expected(
      "`wait until NAME in PLACE`, `wait until NAME not in PLACE`, or a time that the clock can count, as in `wait until 6:00`"
    )
  }

  if inner == outer { fail BadLine { message: "`{inner}` is never inside itself" } }
  Cue { inner: @declaration(inner).place, outer: @declaration(outer).place, is_inside }
}

// The place that the line being read belongs to. It's none only in a plan that will be refused.
fn Parser.current(self) -> Place? {
  match @owner {
    :known(place) => place
    :unknown => none
    :nobody => fail BadLine {
      message: "this line needs a declaration above it, such as `crate NAME`",
    }
  }
}

fn Parser.declaration(self, name: Str) -> Declaration {
  @declarations.get(name) else fail BadLine { message: "nothing named `{name}` is declared" }
}

fn Parser.condition(self, name: Str) -> Text {
  if not @conditions.has(name) { fail BadLine { message: "no line says `condition {name}`" } }
  name
}

fn Parser.other_place(self, name: Str) -> Place {
  place = @declaration(name).place
  if place == @current() { fail BadLine { message: "`{name}` can't name itself here" } }
  place
}

fn Parser.partner(self, name: Str) -> Partner {
  if name == "anyone" { :anyone } else { :only(@other_place(name)) }
}

fn one_word(words: [Str], usage: Str) -> Str {
  from words

  [word] = words else fail expected(usage)
  word
}

fn expected(usage: Str) -> BadLine { BadLine { message: "expected {usage}" } }
