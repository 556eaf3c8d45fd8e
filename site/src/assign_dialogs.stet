// The dialogs that give shelves to counters.
import widgets/dialog
import widgets/toasts
import ../../src/assigning { Counter }
import ../../src/overview { Overview }
import ./ordering { Order }

pub view AssignDialog(summary: Overview, counters: List<Counter>, order: Order, on.close) {
  live has_choice = counters.any(it => not order.earlier_counter_ids.has(it.id))
  live title = if order.turn == 1 { "Assign {order.shelf}" } else { "Recount {order.shelf}" }

  <dialog.Dialog aria-label="Choose a counter" on.close={on.close()}>
    <h2>{@title}</h2>
    <form
      on.submit={
        await Server.assigning.assign(order.inventory, order.shelf, order.turn, form)
        toasts.show("{order.shelf} is on their list.", kind: :success)
        on.close()
      }
    >
      if order.turn > 1 {
        <p>
          "A different counter starts from a blank sheet, and isn't told that it's a recount. Theirs becomes the count that stands."
        </p>
      }
      <fieldset class="choices" name="counter_id" aria-label="Counter">
        for counter in counters {
          has_counted = order.earlier_counter_ids.has(counter.id)
          <label>
            <input
              type="radio"
              name="counter_id"
              value={counter.id}
              aria-label={counter.name}
              disabled={has_counted}
              required
            />
            <span>{counter.name}</span>
            <small>
              {if has_counted { "Already counted it" } else { workload(summary, counter) }}
            </small>
          </label>
        }
      </fieldset>
      if not @has_choice { <NobodyFree/> }
      <footer>
        <button type="button" on.click={on.close()}>"Cancel"</button>
        <button class="primary" disabled={not @has_choice}>"Send them"</button>
      </footer>
    </form>
  </dialog.Dialog>
}

pub view ShareOutDialog(number: Int, counters: List<Counter>, on.close) {
  <dialog.Dialog aria-label="Share out the shelves" on.close={on.close()}>
    <h2>"Share out the shelves"</h2>
    <form
      on.submit={
        await Server.assigning.share_out(number, form)
        on.close()
      }
    >
      <p>"The shelves that have no counter are dealt out evenly among these people."</p>
      <fieldset class="choices" name="counter_ids" aria-label="Counters">
        for counter in counters {
          <label>
            <input type="checkbox" name="counter_ids" value={counter.id} aria-label={counter.name}/>
            <span>{counter.name}</span>
            if counter.is_invited { <small>"Hasn't joined yet"</small> }
          </label>
        }
      </fieldset>
      if counters.is_empty() { <NobodyFree/> }
      <footer>
        <button type="button" on.click={on.close()}>"Cancel"</button>
        <button class="primary" disabled={counters.is_empty()}>"Deal them out"</button>
      </footer>
    </form>
  </dialog.Dialog>
}

view NobodyFree() {
  <p class="alert warning">
    <span>"There's nobody who can do this. " <a href="/people">"Invite a counter"</a> "."</span>
  </p>
}

fn workload(summary: Overview, counter: Counter) -> Text {
  if counter.is_invited { return "Hasn't joined yet" }
  to_do = summary.shelves.count(
    shelf => shelf.turns.any(it => it.counter_id == counter.id and not it.is_handed_in)
  )
  if to_do == 0 { "Free" } else { "{to_do.with_noun("shelf", "shelves")} to do" }
}
