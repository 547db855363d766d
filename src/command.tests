test "commands, in either case" {
  expect parse(" read ") == :read
  expect parse("show") == :look(:current)
  expect parse("show 12") == :look(:number(12))
  expect parse("show all") == :look(:every_report)
  expect parse("GOTO kjfk") == :look(:station("KJFK"))
  expect parse(" ") is none
}

test "every command that help lists can be typed" {
  verb = each(Verb.all)
  expect help().contains(verb.name)
  expect parse(if verb.operand.is_empty() { verb.name } else { "{verb.name} 1" }) is not none
}

test "mistakes" {
  expect parse("fly") fails Refusal { message: "There's no such command. Type help to see them." }
  expect parse(each("goto", "goto KJFK KLAX")) fails Refusal { message: "Usage: goto STATION" }
  expect parse(each("show x", "show -1", "show 99999999999999999999")) fails Refusal {
    message: "Usage: show [N|all]",
  }

  expect parse("quit now") fails Refusal { message: "Usage: quit" }
}

test "completion" {
  stations: List<Text> = ["KJFK", "EGLL", "KLAX"]
  expect complete("FL", stations) == Completions { start: 0, candidates: ["flagged"] }
  expect complete(" goto  k", stations) == Completions { start: 7, candidates: ["KJFK", "KLAX"] }
  expect complete("show K", stations).candidates.is_empty()
}
