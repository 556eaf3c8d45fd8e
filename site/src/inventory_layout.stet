// Goes around the screens of one inventory.
import router
import ../../src/assigning
import ../../src/overview
import ./assign_dialogs { AssignDialog }
import ./inventory_list { StatusBadge, started }
import ./layout { Shell }
import ./ordering
import ./totals { Totals }

pub view InventoryLayout(number: Int, children: view()) at "/inventories/{number}" in Shell {
  live summary = await Server.overview.of(number)
  live counters = await Server.assigning.counters()
  live heading = @summary.heading
  live section = router.segments().get(2) else "shelves"

  <title>{@heading.title}</title>
  <header>
    <hgroup>
      <h1>{@heading.title} " " <StatusBadge status={@heading.status}/></h1>
      <p>{started(@heading)}</p>
    </hgroup>
  </header>
  <Totals summary={@summary}/>
  <nav class="sections" aria-label="This inventory">
    <a href="/inventories/{number}" aria-current={if @section == "shelves" { "page" }}>
      "By shelf"
    </a>
    <a href="/inventories/{number}/results" aria-current={if @section == "results" { "page" }}>
      "By package"
    </a>
    <a href="/inventories/{number}/unknown" aria-current={if @section == "unknown" { "page" }}>
      "Unknown"
    </a>
  </nav>
  children()
  if ordering.order is some(order) and order.inventory == number {
    <AssignDialog summary={@summary} counters={@counters} order={order} on.close={ordering.end()}/>
  }
}
