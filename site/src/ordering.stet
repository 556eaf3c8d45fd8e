// Ordering a count, which any of an inventory's screens can offer. Their layout draws the dialog.
import ../../src/overview { ShelfProgress }

// A count that the supervisor is about to order, as things stood when they opened the dialog.
pub data Order { inventory: Int, shelf: Text, turn: Int, earlier_counter_ids: List<Text> }

pub var order: Order? = none

pub fn begin(inventory: Int, shelf: ShelfProgress) {
  earlier_counter_ids = shelf.turns.map(turn => turn.counter_id)
  @order = Order { inventory, shelf: shelf.name, turn: shelf.turns.size + 1, earlier_counter_ids }
}

pub fn end() { @order = none }

// `about` is the label that the button is beside. Its rows all share one request.
pub view RecountButton(number: Int, shelf: Str, about: Str) {
  live loaded = Server.overview.of(number)

  summary = @loaded else return

  if summary.heading.status is not :open { return }

  progress = summary.shelves.first_where(it => it.name == shelf) else return

  if progress.turns.all(turn => turn.is_handed_in) {
    <button
      class="small"
      aria-label="Recount {shelf} for {about}"
      on.click={begin(number, progress)}
    >
      "Recount {shelf}"
    </button>
  } else {
    <small class="muted">"Being recounted"</small>
  }
}
