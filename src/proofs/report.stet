// Lemmas for the proof that a rejected group changes no other, and that a line loses no word.
part of report

proof fn still_in_order_without(groups: [Group], at: Int) {
  require is_read_in_order(groups), 0 <= at < groups.size, groups[at].reading is :rejected(_)
  claim is_read_in_order(groups.without(at))

  spec others = groups.without(at)
  prove every n in at..others.size { accepted(others[..n]) == accepted(groups[..n + 1]) }
}

proof fn texts_decide_readings(a: [Group], b: [Group]) {
  require is_read_in_order(a), is_read_in_order(b)
  require a.map(group => group.text) == b.map(group => group.text)
  claim a == b

  if a.size > 0 { texts_decide_readings(a[..a.size - 1], b[..b.size - 1]) }
}

// Making one text of two, with a space between them, doesn't change what a list joins up to.
proof fn join_absorbs_space(before: [[u8]], first: [u8], rest: [[u8]]) {
  require rest.size > 0
  claim (before + [first + " " + rest[0]] + rest[1..]).join(" ")
    == (before + [first] + rest).join(" ")

  if rest.size > 1 { join_absorbs_space(before, first, rest[..rest.size - 1]) }
}
