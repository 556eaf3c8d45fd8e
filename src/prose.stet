// Puts lists into sentences.

// As in "Ann, Bo and Cy".
pub fn listed(items: [Text]) -> Text {
  last = items.last() else return ""
  if items.size == 1 { last } else { "{items[..items.size - 1].join(", ")} and {last}" }
}

// The first few items of a list, and how many it has in all.
pub type Few { named: List<Text> = [], pub readonly count: Int = 0 }

const max_named = 3

pub fn Few.new() -> Few { Few {} }

pub fn Few.add(edit self, item: Str) {
  if @count < max_named { @named.push(item) }
  @count += 1
}

// As in "Ann, Bo, Cy and 2 more".
pub fn Few.text(self) -> Text {
  listed(if @count > max_named { @named + ["{@count - max_named} more"] } else { copy @named })
}
