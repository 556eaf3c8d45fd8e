// How one dispute is shown and answered, in the list to check, beside a result or in the report.
import calls
import locale
import ../../src/checking
import ../../src/results { Answer, Disputed }
import ./result_cells { Named }

pub view DisputeCells(number: Int, row: Disputed, may_answer: Bool) {
  <strong>{row.shelf}</strong>
  <Named label={row.label} description={row.description} case_number={row.case_number}/>
  <div class="explanation">
    <span>{row.explanation}</span><small class="muted">{registration(row)}</small>
  </div>
  <div class="check">
    <div>
      {verdict(row)}
      if row.answer is some(answer) { <small class="muted">{signature(answer)}</small> }
    </div>
    if may_answer {
      <AnswerButtons number={number} row={row}/>
      <span class="paper-only">"☐ It's there  ☐ It isn't there"</span>
    }
  </div>
}

// The disputes that bear on one result.
pub view Questions(number: Int, rows: List<Disputed>) {
  for row in rows key (row.shelf, row.label) {
    <div class="question screen-only">
      <small>"Is {row.label} on {row.shelf}?"</small>
      <AnswerButtons number={number} row={row}/>
    </div>
  }
}

view AnswerButtons(number: Int, row: Disputed) {
  live decision = calls.deciding_on(row.turn)

  <div class="segmented screen-only">
    for is_there in [true, false] key is_there {
      words = if is_there { "It's there" } else { "It isn't there" }
      <button
        class="small"
        aria-label="{words}: {row.label} on {row.shelf}"
        aria-pressed={row.answer?.is_there == is_there}
        on.click={
          await Server.checking.answer(number, row.shelf, row.label, @decision.seen, is_there)
        }
      >
        {words}
      </button>
    }
  </div>
}

pub fn verdict(row: Disputed) -> Str {
  answer = row.answer else return "Unanswered"
  if answer.is_there { "There" } else { "Not there" }
}

pub fn signature(answer: Answer) -> Text {
  "Checked by {answer.by} on {locale.date_time(answer.at)}"
}

pub fn registration(row: Disputed) -> Text {
  row.home.map(home => "Registered on {home}") else "Not registered"
}
