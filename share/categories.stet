// The results that a registered package can have. `not_counted` lasts only until its shelf has been
// counted.
pub table Category  | title: Str {
  found             | "Found"
  misplaced         | "Misplaced"
  possibly_mistyped | "Possibly mistyped"
  missing           | "Missing"
  not_counted       | "Not counted yet"
}
