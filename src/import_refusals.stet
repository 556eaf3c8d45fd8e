// All that an import says when it refuses a spreadsheet.
import calls
import csv

// What's wrong with one row.
pub type Problem =
  | unreadable(csv.ErrorKind)
  | hidden_rows
  | report_headings
  | unknown_headings
  | unclear_separator
  | repeated_headings
  | extra_cell(column_count: Int)
  | bad_label
  | bad_shelf
  | long_case_number
  | long_description
  | repeated_label(label: Text, first_row: Int)
  | not_added(why: Text)

pub fn refusal(row_number: Int, problem: Problem) -> calls.CallError {
  calls.invalid("Row {row_number}: {problem.text()} Nothing was imported.")
}

pub fn no_packages() -> calls.CallError { calls.invalid("There are no packages in that.") }

// The import puts the row's number before this, as it does with the register's own refusals.
pub fn other_details(label: Str) -> calls.CallError {
  calls.invalid("{label} is already registered, with other details.")
}

fn Problem.text(self) -> Text {
  match self {
    :unreadable(kind) => "It can't be read, since {kind.message()}."
    :hidden_rows => "A cell that begins here runs over several lines, and may have swallowed other "
      + "rows. Replace any ditto mark (\") with what it stands for, or take out the line break."
    :report_headings => "Its headings include Result, Why and Note, so this is an inventory's "
      + "report, and not a register."
    :unknown_headings => "It looks like headings, but doesn't name both the label and the shelf "
      + "column. The app knows these headings: Label, Shelf or Location, Description, and Case or "
      + "Case Number. If it's a package, put headings above it."
    :unclear_separator => "It isn't clear what separates its cells. Put headings such as Label, "
      + "Shelf, Description and Case above it, separated in the same way."
    :repeated_headings => "It names the label and the shelf column, as headings do, and only the "
      + "first row can be headings. Remove it, or import the list that it heads separately. "
      + "If it's a package, reword the cell that says Label."
    :extra_cell(column_count) => "It has something beyond column {column_count}, which is the "
      + "last. If a cell has a comma or another separator in it, put that cell in double quotes, "
      + "with no spaces outside them. Otherwise remove what's extra, or give every column a heading."
    :bad_label => "It needs a label of up to 40 characters."
    :bad_shelf => "It needs a shelf's name of up to 40 characters, with no dot first."
    :long_case_number => "Its case number is over 60 characters."
    :long_description => "Its description is over 200 characters."
    :repeated_label(label, first_row) => "{label} is in row {first_row} too."
    :not_added(why) => why
  }
}
