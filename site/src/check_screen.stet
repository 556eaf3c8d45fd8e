// The labels that two counts disagree on, as a list to carry to the shelves.
import icons { Icon }
import ../../src/results
import ./dispute_cells { DisputeCells }
import ./inventory_layout { InventoryLayout }

view CheckScreen(number: Int) at "/inventories/{number}/check" in InventoryLayout {
  live all = await Server.results.of(number)
  live unanswered = @all.disputes.count(row => row.answer is none)

  if @all.disputes.is_empty() {
    <p class="empty">"There are no disputes."</p>
    return
  }

  <header>
    <hgroup>
      <h2>"To check"</h2>
      <p>
        "{@all.disputes.size.with_noun("dispute", "disputes")}, {@unanswered.with_commas()} unanswered"
      </p>
    </hgroup>
    <button class="screen-only" on.click={Window.print()}>
      <Icon name={icons.printer}/>"Print"
    </button>
  </header>
  <div class="report">
    <ul class="disputes">
      for row in @all.disputes key (row.shelf, row.label) {
        <li><DisputeCells number={number} row={row} may_answer={@all.is_open}/></li>
      }
    </ul>
  </div>
}
