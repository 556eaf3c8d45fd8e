// The dialogs that end an inventory.
import calls
import widgets/dialog
import ../../src/ending
import ../../src/overview { Overview }
import ./layout { Field }

pub view CloseDialog(summary: Overview, on.close) {
  live decision = calls.deciding_on(summary.revision)
  live tally = summary.tally
  live unfinished =
    summary.shelves.filter(it => it.turns.is_empty() or it.turns.any(turn => not turn.is_handed_in))

  <dialog.Dialog aria-label="Close the inventory" on.close={on.close()}>
    <h2>"Close the inventory?"</h2>
    <form
      on.submit={
        await Server.ending.close(summary.heading.number, @decision.seen, form)
        on.close()
      }
    >
      if @unfinished.is_empty() {
        <p>
          "The report will say, for good: {@tally.found} found, {@tally.misplaced} misplaced, "
          "{@tally.possibly_mistyped} possibly mistyped and {@tally.missing} missing, "
          "with {summary.unknown.with_noun("unknown label", "unknown labels")}."
        </p>
        if @tally.possibly_mistyped > 0 {
          <p class="alert warning">
            "A near match that no recount has confirmed stays in doubt, and isn't reported as found."
          </p>
        }
        if summary.unanswered_disputes > 0 {
          <p class="alert warning">
            "{summary.unanswered_disputes.with_noun("dispute is", "disputes are")} unanswered, "
            "which leaves the latest count standing."
          </p>
        }
        <label>"Closing remarks" <textarea name="remarks"></textarea></label>
      } else {
        <p class="alert warning">
          "Every shelf has to be handed in first. Still to come: {@unfinished.map(it => it.name).join(", ")}."
        </p>
      }
      <footer>
        <button type="button" on.click={on.close()}>"Not yet"</button>
        <button class="primary" disabled={not @unfinished.is_empty()}>"Close it"</button>
      </footer>
    </form>
  </dialog.Dialog>
}

pub view AbandonDialog(number: Int, on.close) {
  <dialog.Dialog aria-label="Abandon the inventory" on.close={on.close()}>
    <h2>"Abandon the inventory?"</h2>
    <form
      on.submit={
        await Server.ending.abandon(number, form)
        on.close()
      }
    >
      <p>
        "It can't be reopened. The counts that were handed in stay on record, and unfinished ones are discarded."
      </p>
      <Field label="Reason" name="reason" autocomplete="off" required autofocus/>
      <footer>
        <button type="button" on.click={on.close()}>"Keep counting"</button>
        <button class="danger">"Abandon it"</button>
      </footer>
    </form>
  </dialog.Dialog>
}
