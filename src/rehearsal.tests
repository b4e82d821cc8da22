import ./parser

// Plans here are written with semicolons between their lines.
fn read(lines: Str) -> Plan { parser.parse(lines.replace(";", "\n")) }

fn moves_of(lines: Str) -> List<Text> {
  plan = read(lines)
  rehearse(plan).journal.moves.map(move => {
    "{plan.name(move.actor)} {move.verb.name} {plan.name(move.partner)}"
  })
}

test "a move needs both sides" {
  expect moves_of("crate a; enter b; vehicle b; admit a") == ["a enters b"]
  expect moves_of("crate a; enter b; vehicle b") == []
  expect moves_of("crate a; vehicle b; admit a") == []
  expect moves_of("vehicle b; release a; crate a in b; leave b") == ["a leaves b"]
  expect moves_of("vehicle b; crate a in b; leave b") == []
  expect moves_of("vehicle b; release a; crate a in b") == []
}

test "a consent for another place, of another kind or further down the script won't do" {
  expect moves_of("crate a; enter b; vehicle b; admit c; crate c") == []
  expect moves_of("crate a; enter b; vehicle b; release a") == []
  expect moves_of("crate a; enter b; vehicle b; admit c; admit a; crate c") == []
}

test "a move goes through one wall, however willing both sides are" {
  expect moves_of("site s; crate a in s; enter b; vehicle b; admit a") == []
  expect moves_of("site s; release a; vehicle b in s; crate a in b; leave s") == []
}

test "a place can't enter what it holds, and two can't enter each other" {
  expect moves_of("crate a; enter b; crate b in a; admit a") == []
  expect moves_of("crate a; enter b; admit b; crate b; admit a; enter a") == ["a enters b"]
}

test "a consent to anyone serves one, and a tie goes to whoever is declared first" {
  expect moves_of("site s; admit anyone; crate a; enter s; crate b; enter s") == ["a enters s"]
  expect moves_of("site s; admit b; admit anyone; crate a; enter s; crate b; enter s")
    == ["b enters s", "a enters s"]
}

test "a container is opened with its consent, by whoever is beside it or holds it" {
  expect moves_of("person p; open c; crate c; yield to p") == ["p opens c"]
  expect moves_of("site s; open c; crate c in s; yield to anyone") == ["s opens c"]
  expect moves_of("person p; open c; crate c") == []
  expect moves_of("person p; open c; crate c; admit p") == []
  expect moves_of("crate c; yield to p; person p in c; open c") == []
  expect moves_of("person p; open c; vehicle v; crate c in v; yield to p") == []
}
