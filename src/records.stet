// The rows that the server saves. state.stet has their tables and their rules.
import sha256
import server/private_rows { Private }
import server/store
import ../share/labels { Label }
import ../share/names { CaseNumber, Description, Remarks, ShelfName, Title }
import ./compare { Comparison }
import ./disputes { Dispute }
import ./near_match { Placed, Ruling }

// Wraps a row that no counter may read. Its owner isn't any account's id.
pub fn for_supervisors<T>(take row: T) -> Private<T> { Private("supervisors", row) }

// Who did something, and when.
pub data Stamp { user_id: Text, at: Moment }

// `account_id` is whose access changed, if that's what the entry is about.
pub data Event { stamp: Stamp, text: Text, account_id: Text? = none }

pub data ShelfIndexes { plain_name: store.Index<Text> }

pub ShelfIndexes is store.Indexes<Text, ShelfName> {
  // It isn't unique, since the first release could save shelves that look alike.
  fn add_keys(edit self, _key: Text, name: ShelfName) { @plain_name.add(labels.plain(name)) }
}

pub data Package {
  label: Label,
  shelf: ShelfName,
  case_number: CaseNumber,
  description: Description,
}

pub fn Package.placed(self) -> Placed { Placed { label: @label, shelf: @shelf } }

// Any code can walk a table's keys and indexes, so those have a label's hash in place of the label.
pub type LabelHash = [u8; 32]

pub fn hash_of(label: Str) -> LabelHash { sha256.sha256(label) }

pub data PackageIndexes { label_hash: store.Index<LabelHash>, shelf: store.Index<Text> }

pub PackageIndexes is store.Indexes<Text, Private<Package>> {
  fn add_keys(edit self, _id: Text, stored: Private<Package>) {
    @label_hash.add_unique(hash_of(stored.read_for_index(@label_hash).label))
    @shelf.add(stored.read_for_index(@shelf).shelf)
  }
}

pub type Status = open | closed | abandoned

pub data Inventory { title: Title, started: Stamp, status: Status = :open }

// The inventory's number, the shelf's name and the counter's id. So a counter has at most one sheet
// for a shelf, and a recount is always someone else's.
pub type SheetKey = (Int, Text, Text)

// One counter's count of one shelf. `turn` is 1 for the first count, and higher for a recount.
pub data Sheet { turn: Int, handed_in_at: Moment? = none, writing: Private<Writing> }

// What the counter has typed. The labels are in the order that they were entered.
pub data Writing { labels: List<Label> = [], remarks: Remarks = "" }

pub fn blank_writing(counter_id: Str) -> Private<Writing> { Private(counter_id, Writing {}) }

pub data SheetIndexes { being_counted: store.Index<(Int, Text)> }

pub SheetIndexes is store.Indexes<SheetKey, Sheet> {
  // The store refuses a second key, so one counter has a shelf at a time.
  fn add_keys(edit self, key: SheetKey, sheet: Sheet) {
    if sheet.handed_in_at is none { @being_counted.add_unique((key.0, key.1)) }
  }
}

// The inventory's number, the shelf's name, the turn of its latest count and the label's hash. So a
// later count leaves a shelf's checks behind, and a counter's hand-in never has to touch them.
pub type CheckKey = (Int, Text, Int, LabelHash)

// What a supervisor saw when they looked for a disputed label at the shelf.
pub data Check { label: Text, is_there: Bool, stamp: Stamp }

// An inventory's results as they stood when it ended. The register is free to change after that.
pub data Report {
  ended: Stamp,
  remarks: Remarks,
  shelves: List<Text>,
  comparison: Comparison,
  disputes: List<Dispute> = [],  // One that ended before there were checks has none.
}

// Whether each of these packages has exactly one result, which is final if the inventory is closed.
pub fn Report.covers(self, register: [Package], status: Status) -> Bool {
  findings = @comparison.findings
  reported = Map.of(findings, finding => (finding.package.label, finding.package))
  findings.size == register.size
    and register.all(package => reported.get(package.label) == package)
    and (status is :abandoned or findings.all(finding => finding.category is not :not_counted))
}

// What supervisors have added to one label's result. `ruled_out` has near matches that turned out
// to be other packages.
pub data Review { label: Text, note: Remarks = "", ruled_out: List<Ruling> = [] }

pub Review is store.Row {
  version = 2

  fn upgrade(take old: ReviewV1) -> Review {
    ruled_out = old.ruled_out.map(label => Ruling { label, shelf: none })
    Review { label: old.label, note: old.note, ruled_out }
  }
}

data ReviewV1 { label: Text, note: Remarks = "", ruled_out: List<Text> = [] }
pub ReviewV1 is store.Row

test "a review from the first release keeps its note and its rulings" {
  expect Review.upgrade(ReviewV1 { label: "EV-1", note: "Hm", ruled_out: ["EV-2"] })
    == Review { label: "EV-1", note: "Hm", ruled_out: [Ruling { label: "EV-2", shelf: none }] }
}
