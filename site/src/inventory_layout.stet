// Goes around the screens of one inventory.
import icons { Icon }
import router
import ../../src/assigning
import ../../src/moving
import ../../src/overview
import ./assign_dialogs { AssignDialog }
import ./ending_dialogs { AbandonDialog, CloseDialog }
import ./inventory_list { StatusBadge, dates }
import ./layout { Shell }
import ./move_dialog { MoveDialog }
import ./ordering
import ./totals { Totals }

pub view InventoryLayout(number: Int, children: view()) at "/inventories/{number}" in Shell {
  live summary = await Server.overview.of(number)
  live counters = await Server.assigning.counters()
  live last_closed = await Server.moving.last_closed()
  live may_move = @last_closed == number and @summary.tally.misplaced > 0
  live heading = @summary.heading
  live section = router.segments().get(2) else "shelves"
  var is_closing = false
  var is_abandoning = false
  var is_moving = false

  <title>{@heading.title}</title>
  <header>
    <hgroup>
      <h1>{@heading.title} " " <StatusBadge status={@heading.status}/></h1>
      <p>{dates(@heading)}</p>
    </hgroup>
    if @heading.status is :open {
      <div class="row screen-only">
        <button class="ghost" on.click={@is_abandoning = true}>"Abandon"</button>
        <button on.click={@is_closing = true}><Icon name={icons.stamp}/>"Close inventory"</button>
      </div>
    }
    if @may_move {
      <button class="screen-only" on.click={@is_moving = true}>
        <Icon name={icons.arrow_right_left}/>"Update the register"
      </button>
    }
  </header>
  if @heading.ending is some(ending) and not ending.remarks.is_blank() {
    <q class="remarks">{ending.remarks}</q>
  }
  <Totals summary={@summary}/>
  <nav class="sections screen-only" aria-label="This inventory">
    <a href="/inventories/{number}" aria-current={if @section == "shelves" { "page" }}>
      "By shelf"
    </a>
    <a href="/inventories/{number}/results" aria-current={if @section == "results" { "page" }}>
      "By package"
    </a>
    <a href="/inventories/{number}/unknown" aria-current={if @section == "unknown" { "page" }}>
      "Unknown"
    </a>
    <a href="/inventories/{number}/check" aria-current={if @section == "check" { "page" }}>
      "To check"
    </a>
    <a href="/inventories/{number}/report" aria-current={if @section == "report" { "page" }}>
      "Report"
    </a>
  </nav>
  children()

  if @is_closing {
    <CloseDialog summary={@summary} on.close={@is_closing = false}/>
  }
  if @is_abandoning {
    <AbandonDialog number={number} on.close={@is_abandoning = false}/>
  }
  if @is_moving and @may_move {
    <MoveDialog number={number} on.close={@is_moving = false}/>
  }
  if ordering.order is some(order) and order.inventory == number {
    <AssignDialog summary={@summary} counters={@counters} order={order} on.close={ordering.end()}/>
  }
}
