// What people may type as a name. A form shows the message that follows each `where`.

pub type UserName = Text
  where not it.is_blank() and it.char_count() <= 100, "Enter a name of up to 100 characters."

// A shelf's name is part of its address, where "." and ".." would mean something else.
pub type ShelfName = Text
  where not it.is_blank() and it.char_count() <= 40 and not it.starts_with("."),
    "Enter a shelf's name of up to 40 characters, which doesn't start with a dot."

pub type CaseNumber = Text where it.char_count() <= 60, "Keep the case number to 60 characters."
pub type Description = Text where it.char_count() <= 200, "Keep the description to 200 characters."

pub type Reason = Text
  where not it.is_blank() and it.char_count() <= 500, "Give a reason of up to 500 characters."

pub type Title = Text
  where not it.is_blank() and it.char_count() <= 80, "Enter a title of up to 80 characters."

pub type Remarks = Text where it.char_count() <= 2_000, "Keep it to 2,000 characters."
