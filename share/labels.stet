// The labels on packages.
import calls
import unicode

pub type Label = Text
  where not it.is_blank() and it.char_count() <= 40, "Enter a label of up to 40 characters."

// Every label is saved in this form, so two are the same only if they're equal.
pub fn tidy(typed: Str) -> Label {
  Label.of(plain(typed))
    else fail calls.invalid("Enter a label of up to 40 characters.", field: "label")
}

// Removes the differences that nobody could see on a package or a shelf, and those of case.
pub fn plain(typed: Str) -> Text {
  var visible = ""
  for c in unicode.upper(unicode.nfkc(typed)).chars {
    match c {
      '\u{2010}'..='\u{2015}' | '\u{2212}' => visible.push('-')
      _ if c.is_space() => visible.push(' ')
      _ if unicode.is_printable(c) and not unicode.is_default_ignorable(c) => visible.push_char(c)
      else => {}
    }
  }

  unicode.nfc(visible).words().list().join(" ")
}

expect tidy("  ev-24  0113\t") == "EV-24 0113"
expect tidy("EV\u{2013}24\u{a0}01\u{200b}13") == "EV-24 0113"
expect tidy("\u{200b}") fails _

// The page tidies a counter's label, and then the server does.
test "tidying a label again changes nothing" (typed: Text) {
  once = tidy(each(copy typed, "\u{390}", "e\u{200b}\u{301}")) catch _ { return }
  expect tidy(once) == once
}
