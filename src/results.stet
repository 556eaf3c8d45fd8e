// Each package's result, the labels that belong to no package, and those that are in dispute.
import fields
import json { Json }
import server/backend { Staff }
import server/private_rows { Private }
import ../share/categories { Category }
import ../share/names { Remarks }
import ./access
import ./account
import ./compare { Comparison, Finding }
import ./explanations { Explainer }
import ./near_match { Placed }
import ./records { Report, Review }
import ./rivals
import ./situation { Situation }
import ./standing
import ./state { State }
import ./trail { Trail }

// `shelf_to_recount` is where a recount would tell the most, and is none if nothing is in doubt.
pub data Result {
  key label: Text,
  description: Text,
  case_number: Text,
  shelf: Text,
  category: Category,
  explanation: Text,
  note: Remarks,
  suggestion: Placed?,
  may_rule_out: Bool,
  shelf_to_recount: Text?,
}

pub data Unknown { label: Text, shelf: Text, typed_by: Text, explanation: Text, note: Remarks }

// A note on a label that was unknown, until it became a suggestion or a recount dropped it.
pub data OtherNote { key label: Text, note: Remarks }

pub data Answer { is_there: Bool, by: Text, at: Moment }

// `home` is where the label is registered, if it is, and `turn` is that of the shelf's latest
// count.
pub data Disputed {
  label: Text,
  shelf: Text,
  description: Text,
  case_number: Text,
  home: Text?,
  explanation: Text,
  turn: Int,
  answer: Answer?,
}

// The worst results come first. `reliance` says how many rest on a check, if there are disputes.
pub data Results {
  is_open: Bool,
  packages: List<Result>,
  unknown: List<Unknown>,
  other_notes: List<OtherNote>,
  disputes: List<Disputed> = [],
  reliance: Text = "",
}

pub Result is fields.Fields
pub Unknown is fields.Fields

// An inventory that has ended is sent just as it was saved.
pub Results is Json

export query of(staff: Staff, db: State, inventory: Int) -> Results {
  claim if db.final_results.row(inventory) is some(stored) {
    succeeds and standing.inside(stored) == result
  } else if succeeds {
    are_from(result, situation.load(db, staff, inventory).comparison)
  }

  access.final_results(db, staff, inventory) else work_out(db, staff, inventory)
}

pub fn work_out(db: State, staff: Staff, inventory: Int) -> Results {
  claim if succeeds {
    are_from(result, situation.load(db, staff, inventory).comparison)
  }

  claim if succeeds and db.reports.row(inventory) is some(stored) {
    are_from_report(result, stored)
  }

  now = situation.load(db, staff, inventory)
  (trail, ruled_out) = (trail_of(now), situation.ruled_out_in(db, staff, inventory))
  explainer = Explainer(
    trail,
    now.confirmed_slips(ruled_out),
    rivals.among(now.comparison.findings, ruled_out),
    id => account.name_of(db, id),
  )

  reviews = Map.of(access.reviews(db, staff, inventory), review => (review.label, review))
  packages = now.comparison.findings.map(finding => {
    label = finding.package.label
    result_for(finding, trail, explainer, reviews.get(label) else Review { label })
  })

  unknown = now.comparison.unknown.map(typed => Unknown {
    label: typed.label,
    shelf: typed.shelf,
    typed_by: explainer.who_typed(typed),
    explanation: explainer.explain_unknown(typed),
    note: reviews.get(typed.label)?.note else "",
  })

  listed = Set.of(packages.map(it => it.label) + unknown.map(it => it.label))
  unlisted = reviews.values().filter(it => not listed.has(it.label) and not it.note.is_blank())
  Results {
    is_open: db.open_inventory() == inventory,
    packages: packages.sorted_by(it => urgency(it.category, it.shelf_to_recount is not none)),
    unknown,
    other_notes: unlisted
      .map(it => OtherNote { label: it.label, note: it.note })
      .sorted_by(it => copy it.label),
    disputes: disputed_in(db, now, explainer),
    reliance: if now.disputes.is_empty() { "" } else { reliance(now.comparison.findings, trail) },
  }
}

fn reliance(findings: [Finding], trail: Trail) -> Text {
  count = findings.count(finding => rests_on_check(finding, trail))
  if count == 0 { return "No found or misplaced package rests on a check." }
  (subject, pronoun) = if count == 1 { ("package rests", "it") } else { ("packages rest", "they") }
  "{count.with_commas()} {subject} on a check, without which {pronoun} would be neither found nor misplaced."
}

// Whether the package is found or misplaced, though no shelf's latest count has it.
fn rests_on_check(finding: Finding, trail: Trail) -> Bool {
  label = finding.package.label
  if finding.category is not (:found | :misplaced) or trail.checks_of(label).is_empty() {
    return false
  }

  var shelves = copy finding.elsewhere
  if finding.category is :found { shelves.push(finding.package.shelf) }
  shelves.all(shelf => trail.is_dropped(Placed { label, shelf })) and not trail.is_struck_off(label)
}

fn disputed_in(db: State, now: Situation, explainer: Explainer) -> List<Disputed> {
  labels = Set.of(now.disputes.map(it => it.label))
  findings = now.comparison.findings.filter(it => labels.has(it.package.label))
  register = Map.of(findings, it => (Text(it.package.label), it.package))
  now.disputes.map(it => {
    (typed, package) = (Placed { label: it.label, shelf: it.shelf }, register.get(it.label))
    Disputed {
      label: it.label,
      shelf: it.shelf,
      description: package?.description else "",
      case_number: package?.case_number else "",
      home: package?.shelf,
      explanation: explainer.explain_dispute(typed),
      turn: situation.latest_turn(now.turns.get(it.shelf) else panic("it's on a shelf")),
      answer: it.check.map(check => Answer {
        is_there: check.is_there,
        by: account.name_of(db, check.stamp.user_id),
        at: check.stamp.at,
      }),
    }
  })
}

pub spec fn are_saved_as_reported(db: State, inventory: Int) -> Bool {
  (some(saved), some(reported)) =
    (db.final_results.row(inventory), db.reports.row(inventory)) else return false
  standing.inside(saved) is some(all) and are_from_report(all, reported)
}

spec fn are_from_report(all: Results, stored: Private<Report>) -> Bool {
  standing.inside(stored) is some(report) and are_from(all, report.comparison)
}

// There's a result for each finding, with its shelf, category and suggestion, and the unknown
// labels are the same.
spec fn are_from(all: Results, comparison: Comparison) -> Bool {
  are_results_of(all.packages, comparison.findings)
    and all.unknown.map(it => Placed { label: it.label, shelf: it.shelf }) == comparison.unknown
}

spec fn are_results_of(results: [Result], findings: [Finding]) -> Bool {
  adds_none = every it in results {
    any finding in findings { is_result_of(it, finding) }
  }

  misses_none = every finding in findings {
    any it in results { is_result_of(it, finding) }
  }

  results.size == findings.size and adds_none and misses_none
}

spec fn is_result_of(it: Result, finding: Finding) -> Bool {
  it.label == finding.package.label
    and it.shelf == finding.package.shelf
    and it.category == finding.category
    and it.suggestion == finding.suggestion
}

fn trail_of(now: Situation) -> Trail {
  Trail(now.turns.map((shelf, turns) => situation.counts_among(shelf, turns)), now.disputes)
}

fn result_for(finding: Finding, trail: Trail, explainer: Explainer, review: Review) -> Result {
  claim is_result_of(result, finding)

  package = finding.package
  Result {
    label: package.label,
    description: package.description,
    case_number: package.case_number,
    shelf: package.shelf,
    category: finding.category,
    explanation: explainer.explain(finding, review.ruled_out),
    note: review.note,
    suggestion: finding.suggestion,
    may_rule_out: finding.suggestion is some(near) and trail.is_repeated(near),
    shelf_to_recount: shelf_to_recount(finding),
  }
}

fn shelf_to_recount(finding: Finding) -> Text? {
  if finding.suggestion is some(near) { return near.shelf }
  if finding.category is :missing { return finding.package.shelf }
  finding.elsewhere.first()
}

table urgency(category: Category, is_in_doubt: Bool) -> Int {
  :missing           | _     => 0
  :possibly_mistyped | _     => 1
  :misplaced         | _     => 2
  :found             | true  => 3
  :found             | false => 4
  :not_counted       | _     => 5
}
