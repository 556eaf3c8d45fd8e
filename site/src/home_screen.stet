// The first screen, which depends on who is signed in.
import ../../src/account
import ./inventory_list { InventoryList }
import ./job_list { JobList }
import ./layout { Shell }

view HomeScreen() at "/" in Shell {
  live me = await Server.account.me()

  if @me.role is :counter { <JobList/> } else { <InventoryList/> }
}
