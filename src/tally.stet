// How many packages have each result.
import ../share/categories { Category }
import ./compare { Finding }

pub data Tally {
  found: Int,
  misplaced: Int,
  possibly_mistyped: Int,
  missing: Int,
  not_counted: Int,
}

pub fn Tally.new(findings: [Finding]) -> Tally {
  // No package is left out of the totals, or is in two of them.
  claim result.found
      + result.misplaced
      + result.possibly_mistyped
      + result.missing
      + result.not_counted
    == findings.size

  Tally {
    found: number_in(findings, :found),
    misplaced: number_in(findings, :misplaced),
    possibly_mistyped: number_in(findings, :possibly_mistyped),
    missing: number_in(findings, :missing),
    not_counted: number_in(findings, :not_counted),
  }
}

fn number_in(findings: [Finding], category: Category) -> Int {
  findings.count(finding => finding.category == category)
}
