// What people may type as a name. A form shows the message that follows each `where`.

pub type UserName = Text
  where not it.is_blank() and it.char_count() <= 100, "Enter a name of up to 100 characters."

// A shelf's name is part of its address, where "." and ".." would mean something else.
pub type ShelfName = Text
  where not it.is_blank() and it.char_count() <= 40 and not it.starts_with("."),
    "Enter a shelf's name of up to 40 characters, which doesn't start with a dot."
