// Reads the numbers inside a group.

// Returns the value of a field that has exactly this many digits, and nothing else.
pub fn exactly(count: Int, field: Str) -> Int? {
  claim if result is some(number) { is_field(count, field) and number == value(field) }

  if field.size == count { field.parse_digits(10) } else { none }
}

// The claims' own account of a field of digits, and of the number that it spells.
pub spec fn is_field(count: Int, field: [u8]) -> Bool {
  field.size == count and count > 0 and every byte in field { '0' <= byte <= '9' }
}

pub spec fn value(field: [u8]) -> Int { value_of_digits(field, 10) }

// Counts in tenths, so as to put a number with M (less than) just below itself, and one with P
// (more than) just above.
pub spec fn tenths_with_bound(field: [u8]) -> Int {
  if field.starts_with("M") { return 10 * value(field[1..]) - 1 }
  if field.starts_with("P") { 10 * value(field[1..]) + 1 } else { 10 * value(field) }
}
