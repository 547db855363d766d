// Reads the numbers inside a group.

// Returns the value of a field that has exactly this many digits, and nothing else.
pub fn exactly(count: Int, field: Str) -> Int? {
  if field.size == count { field.parse_digits(10) } else { none }
}
