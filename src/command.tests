test "commands, in either case" {
  expect parse(" read ") == :read
  expect parse("show") == :look(:current)
  expect parse("show 12") == :look(:number(12))
  expect parse("show all") == :look(:every_report)
  expect parse("GOTO kjfk") == :look(:station("KJFK"))
  expect parse("Below 800  1  1/2sm") == :look(:below(Minimums { feet: 800, meters: 2400 }))
  expect parse(" ") is none
}

test "every command that help lists can be typed" {
  verb = each(Verb.all)
  expect help().contains(verb.name)
  operands = if verb == :below { "1000 3SM" } else if verb.operand.is_empty() { "" } else { "1" }
  expect parse("{verb.name} {operands}") is not none
}

test "mistakes" {
  expect parse("fly") fails Refusal { message: "There's no such command. Type help to see them." }
  expect parse(each("goto", "goto KJFK KLAX")) fails Refusal { message: "Usage: goto STATION" }
  expect parse(each("show x", "show -1", "show 99999999999999999999")) fails Refusal {
    message: "Usage: show [N|all]",
  }

  expect parse("quit now") fails Refusal { message: "Usage: quit" }
}

test "wrong minimums get the usage, with an example" {
  operands =
    each("", "1000", "1000 3", "5001 3SM", "1000 11/2SM", "1000 P6SM", "1000 CAVOK", "1000 3SM 4SM")
  expect parse("below {operands}") fails Refusal {
    message: "Usage: below FEET VISIBILITY, as in below 1000 3SM. FEET is from 0 to 5000, "
      + "and VISIBILITY is a plain distance such as 1 1/2SM or 0800.",
  }
}

test "help keeps each usage apart from its purpose, within 80 columns" {
  verb = each(Verb.all)
  line = help().lines()[Int(verb)]
  expect line.starts_with("  {verb.usage()}  ") and line.size <= 80
}

test "completion" {
  stations: List<Text> = ["KJFK", "EGLL", "KLAX"]
  expect complete("FL", stations) == Completions { start: 0, candidates: ["flagged"] }
  expect complete("b", stations) == Completions { start: 0, candidates: ["below"] }
  expect complete(" goto  k", stations) == Completions { start: 7, candidates: ["KJFK", "KLAX"] }
  expect complete("show K", stations).candidates.is_empty()
}
