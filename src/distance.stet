// A visibility or a runway range, which may have M (less than) or P (more than) before its number.

// M is just under its number, and P just over.
pub table Bound | code: Str | words: Str   | tenths: Int {
  under         | "M"       | "less than " | -1
  exact         | ""        | ""           | 0
  over          | "P"       | "more than " | 1
}

// Returns a field's bound, and the rest of the field.
pub fn split_bound(field: Str) -> (Bound, Str) {
  bound = [Bound.under, Bound.over].first_where(each => field.starts_with(each.code)) else :exact
  (bound, field.trim_prefix(bound.code))
}

// A visibility's length is in meters, and a runway range's is in its group's own unit.
pub data Distance { length: u32, bound: Bound = :exact }

// Counts in tenths of the unit, so as to put M1SM, 1SM and P1SM in order.
pub fn Distance.tenths(self) -> Int { 10 * Int(@length) + @bound.tenths }
