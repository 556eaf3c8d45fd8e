// Goes around the screens of one inventory.
import ../../src/overview
import ./inventory_list { StatusBadge, started }
import ./layout { Shell }
import ./totals { Totals }

pub view InventoryLayout(number: Int, children: view()) at "/inventories/{number}" in Shell {
  live summary = await Server.overview.of(number)
  live heading = @summary.heading

  <title>{@heading.title}</title>
  <header>
    <hgroup>
      <h1>{@heading.title} " " <StatusBadge status={@heading.status}/></h1>
      <p>{started(@heading)}</p>
    </hgroup>
  </header>
  <Totals summary={@summary}/>
  children()
}
