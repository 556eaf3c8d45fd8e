// How one dispute is shown, in the list to check or in the report.
import ../../src/results { Disputed }
import ./result_cells { Named }

pub view DisputeCells(row: Disputed) {
  <strong>{row.shelf}</strong>
  <Named label={row.label} description={row.description} case_number={row.case_number}/>
  <div class="explanation">
    <span>{row.explanation}</span><small class="muted">{registration(row)}</small>
  </div>
}

pub fn registration(row: Disputed) -> Text {
  row.home.map(home => "Registered on {home}") else "Not registered"
}
