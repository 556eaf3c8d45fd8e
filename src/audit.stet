// Checks a report against the sheets and the checks as it's saved, for State's rules. It works from
// the rows, and not through situation.stet or compare.stet, so that a mistake there can't hide
// itself.
import ./changes { opened }
import ./compare { Finding }
import ./meaning
import ./near_match { Placed, RuledOut }
import ./records { Package, Report }
import ./sightings { Count, was_typed }
import ./state { State }

pub fn reports_agree_with_sheets(before: State, after: State) -> Bool {
  after.reports.all_changes(before.reports, (inventory, _, new_row) => {
    stored = new_row else return true
    counts =
      after.shelves.all().values().filter_map(shelf => standing_count(after, inventory, shelf))
    reviews = after.reviews.all().under(inventory).map(row => opened(row.value()))
    ruled_out = reviews.flat_map(review => review.ruled_out.map(near => (review.label, near)))
    have_right_categories(opened(stored).comparison.findings, counts, Set.of(ruled_out))
  })
}

fn standing_count(db: State, inventory: Int, shelf: Str) -> Count? {
  sheets = db.sheets.all().under((inventory, shelf)).to_list()
  handed_in = sheets.filter(((_, sheet)) => sheet.handed_in_at is not none)
  (key, sheet) = try handed_in.max_by(((_, other)) => other.turn)
  var labels = Set.of(opened(sheet.writing).labels.map(it => Text(it)))
  for stored in db.checks.all().under((inventory, shelf, sheet.turn)).values() {
    check = opened(stored)
    if check.is_there { labels.add(check.label) } else { _ = labels.swap_remove(check.label) }
  }

  Count { shelf, counter_id: key.2, labels: labels.keys() }
}

fn have_right_categories(findings: [Finding], counts: [Count], ruled_out: RuledOut) -> Bool {
  // It never holds up an inventory whose results are right.
  claim if every finding in findings { meaning.is_right(finding, counts, ruled_out) } { result }

  counted = Set.of(counts.map(count => count.shelf))
  labels = Set.of(counts.flat_map(count => count.labels))
  typed = Set.of(counts.flat_map(count => count.labels.map(label => Placed {
    label,
    shelf: count.shelf,
  })))

  prove every it: Placed { typed.has(it) == was_typed(counts, it.label, it.shelf) }
  prove every label: Text {
    labels.has(label) == any count in counts { count.labels.has(label) }
  }

  prove every shelf: Text {
    counted.has(shelf) == any count in counts { count.shelf == shelf }
  }

  findings.all(finding => {
    Package { label, shelf, .. } = finding.package
    is_home = typed.has(Placed { label, shelf })
    is_unseen = counted.has(shelf) and not labels.has(label)
    match (finding.category, finding.suggestion) {
      (:found, none) => is_home
      (:misplaced, none) => labels.has(label) and not is_home
      (:possibly_mistyped, some(near)) => is_unseen
        and typed.has(near)
        and near_match.is_near(label, near.label)
        and not near_match.is_ruled_out(ruled_out, label, near)
      (:missing, none) => is_unseen
      (:not_counted, none) => not counted.has(shelf) and not labels.has(label)
      else => false
    }
  })
}
