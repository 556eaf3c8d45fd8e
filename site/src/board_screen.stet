// An inventory's shelves, with who is counting each.
import icons { Icon }
import widgets/dialog
import ../../share/categories { Category }
import ../../src/assigning { Counter }
import ../../src/overview { ShelfProgress, TurnSummary }
import ./assign_dialogs { ShareOutDialog }
import ./inventory_layout { InventoryLayout }
import ./ordering
import ./totals { number_in }

view BoardScreen(number: Int) at "/inventories/{number}" in InventoryLayout {
  live summary = await Server.overview.of(number)
  live counters = await Server.assigning.counters()
  live is_open = @summary.heading.status is :open
  live unassigned = @summary.shelves.count(shelf => shelf.turns.is_empty())
  var is_sharing = false

  if @is_open and @unassigned > 0 {
    <div class="row">
      <p>"{@unassigned.with_noun("shelf has", "shelves have")} no counter yet."</p>
      <button class="primary end" on.click={@is_sharing = true}>
        <Icon name={icons.users}/>"Share them out"
      </button>
    </div>
  }
  <ul class="board">
    for shelf in @summary.shelves {
      <ShelfCard number={number} shelf={shelf} counters={@counters} is_open={@is_open}/>
    }
  </ul>

  if @is_sharing {
    <ShareOutDialog number={number} counters={@counters} on.close={@is_sharing = false}/>
  }
}

view ShelfCard(number: Int, shelf: ShelfProgress, counters: List<Counter>, is_open: Bool) {
  live holder = shelf.turns.first_where(turn => not turn.is_handed_in)

  fn take_back(turn: TurnSummary) {
    question = "Take {shelf.name} back from {turn.counter}?"
    warning = "Any labels that they've typed for it will be discarded."
    if await dialog.confirm(question, warning, accept: "Take it back", is_destructive: true) {
      await Server.assigning.take_back(number, shelf.name, turn.counter_id)
    }
  }

  <li class="card" aria-label="Shelf {shelf.name}">
    <header>
      <h3><a href="/inventories/{number}/shelves/{shelf.name}">{shelf.name}</a></h3>
      <small class="muted">"{shelf.registered} registered"</small>
    </header>
    <ul class="turns">
      if shelf.turns.is_empty() { <li class="muted">"Not assigned"</li> }
      for i, turn in shelf.turns {
        <TurnLine
          turn={turn}
          is_recount={i > 0}
          can_count={counters.any(it => it.id == turn.counter_id)}
        />
      }
    </ul>
    <Discrepancies shelf={shelf}/>
    if is_open {
      if @holder is some(holder) {
        <button
          class="small"
          aria-label="Take back {shelf.name}"
          on.click={await take_back(holder)}
        >
          "Take back"
        </button>
      } else {
        verb = if shelf.turns.is_empty() { "Assign" } else { "Recount" }
        <button
          class="small"
          aria-label="{verb} {shelf.name}"
          on.click={ordering.begin(number, shelf)}
        >
          {verb}
        </button>
      }
    }
  </li>
}

view TurnLine(turn: TurnSummary, is_recount: Bool, can_count: Bool) {
  live prefix = if is_recount { "re" } else { "" }

  if turn.is_handed_in {
    <li>
      <Icon name={icons.check}/>
      "{turn.counter} {@prefix}counted {turn.label_count}"
      if not turn.remarks.is_blank() { <span class="badge">"Remarks"</span> }
    </li>
  } else if can_count {
    <li class="primary">
      <Icon name={icons.pencil_line}/>
      "{turn.counter} is {@prefix}counting, {turn.label_count} so far"
    </li>
  } else {
    <li class="danger"><Icon name={icons.user_x}/>"{turn.counter} can no longer count"</li>
  }
}

view Discrepancies(shelf: ShelfProgress) {
  live is_counted = shelf.turns.any(turn => turn.is_handed_in)
  live is_clean = shelf.tally.found == shelf.registered and shelf.strays == 0 and shelf.unknown == 0

  <div class="chips">
    for category in [Category.misplaced, :possibly_mistyped, :missing] key category {
      amount = number_in(shelf.tally, category)
      if amount > 0 {
        <span class="badge is-{category.name}">"{amount} {category.title.lower_ascii()}"</span>
      }
    }
    if shelf.strays > 0 {
      <span class="badge is-misplaced">"{shelf.strays} from another shelf"</span>
    }
    if shelf.unknown > 0 {
      <span class="badge is-unknown">"{shelf.unknown} unknown"</span>
    }
    if @is_counted and @is_clean { <span class="badge is-found">"Matches the register"</span> }
  </div>
}
