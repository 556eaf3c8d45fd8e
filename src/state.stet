// What the server saves, and the rules that every change has to follow. NOTES.md has the same rules
// in a user's words.
import unicode
import server/members
import server/private_rows { Private }
import server/saved_state
import server/store
import ../share/names { ShelfName, UserName }
import ./audit
import ./changes
import ./overview { Overview }
import ./records {
  Check, CheckKey, Event, Inventory, LabelHash, Package, PackageIndexes, Report, Review, Sheet,
  SheetIndexes, SheetKey, ShelfIndexes,
}
import ./results { Results }
import ./roles { Role }
import ./standing

// Only access.stet and the rules below can look inside a Private row, as main.stet claims.
pub type State {
  pub names: store.Table<Text, UserName> = store.Table(),  // by user id

  // The key is the name's `unicode.name_key`.
  pub shelves: store.Table<Text, ShelfName, store.InMemory, ShelfIndexes> = store.Table(),
  pub packages: store.Table<Text, Private<Package>, store.InMemory, PackageIndexes> = store.Table(),
  pub inventories: store.Table<Int, Inventory> = store.Table(),  // numbered from 1
  pub sheets: store.Table<SheetKey, Sheet, store.InMemory, SheetIndexes> = store.Table(),
  pub checks: store.Table<CheckKey, Private<Check>> = store.Table(),
  pub reviews: store.Table<(Int, LabelHash), Private<Review>> = store.Table(),  // by inventory
  pub reports: store.Table<Int, Private<Report>> = store.Table(),               // by inventory
  pub log: store.Table<Int, Private<Event>> = store.Table(),                    // numbered from 1

  // What the screens said of each inventory as it ended, word for word. Those that ended before
  // these tables were added have only a report.
  pub final_overviews: store.Table<Int, Private<Overview>> = store.Table(),
  pub final_results: store.Table<Int, Private<Results>> = store.Table(),
}

pub State is store.Tables

// Only the newest inventory can be open.
pub fn State.open_inventory(self) -> Int? {
  // The rules and the mutations both ask this, so only these claims would notice a mistake in it.
  claim if result is some(number) { @inventories.row(number)?.status == :open }
  claim (result is none) == (@inventories.row(@inventories.size())?.status != :open)

  newest = @inventories.size()
  if @inventories.get(newest)?.status == :open { newest } else { none }
}

pub const database = saved_state.Database<State>.new()

// Users sign in with an email address that they've shown is theirs. Their session is in a cookie.
pub const store_options: saved_state.Options = saved_state.Options {
  members: members.Options {
    token_transport: :cookie,
    names: :confirmed_emails,
    top_role: Role.admin.rank(),  // so that an admin who leaves can be removed by another
  },
  max_change_bytes: 128 << 20,  // Ending an inventory saves two large rows, of up to 64 MiB each.
}

pub State is saved_state.Stored {
  keeps_members = true
  keeps_jobs = true
  staff_role = Role.supervisor.rank()  // The lowest rank for an export that takes `Staff`.

  // This runs after every change, whichever mutation made it. If a rule is broken, nothing is
  // saved.
  fn rules(before: State, after: State, edit tx: saved_state.Tx) {
    // A new table won't compile until it's listed here. Give it rules below.
    State {
      names: _,
      shelves: _,
      packages: _,
      inventories: _,
      sheets: _,
      checks: _,
      reviews: _,
      reports: _,
      log: _,
      final_overviews: _,
      final_results: _,
    } = after

    account_rules(before, after, edit tx)
    register_rules(before, after, edit tx)
    inventory_rules(before, after, edit tx)
    sheet_rules(before, after, edit tx)
    review_rules(before, after, edit tx)
    check_rules(before, after, edit tx)
    log_rules(before, after, edit tx)
    report_rules(before, after, edit tx)

    // The audit only looks at the categories. This proves all that meaning.stet asks of a report.
    // The `proved require`s below reach the mutations only while this function has one of its own.
    if not tx.skips_proof {
      proved require every number: Int {
        if before.reports.row(number) is none and after.reports.row(number) is not none {
          standing.is_reported(before, after, number)
        }
      }

      proved require every number: Int {
        if before.final_results.row(number) is none
            and after.final_results.row(number) is not none {
          results.are_saved_as_reported(after, number)
        }
      }
    }
  }

  // These hold for all the rows, and are tested when a new release starts too.
  fn invariants(before: State, after: State, edit checks: saved_state.Checks) {
    State { shelves, packages, .. } = after
    is_on_shelf = packages.all_changes(before.packages, (_, _, new_row) => {
      stored = new_row else return true
      saved = stored.read(private_rows.read_as(stored.owner)) else return false
      shelves.get(unicode.name_key(saved.shelf)) == saved.shelf
    })

    checks.guard_rule("every package is on a shelf that exists", is_on_shelf)
    was_empty =
      shelves.all_old_rows(before.shelves, name => packages.count_by(it => it.shelf, name) == 0)
    checks.guard_rule("a shelf that has packages isn't removed", was_empty)
  }
}

// ## Each table's rules
// changes.stet has their conditions. Each `proved require` has `stet prove` show that no mutation
// can break its rule.

// These are about `names`, and the store's own members.
fn account_rules(before: State, after: State, edit tx: saved_state.Tx) {
  by_supervisor = roles.is_supervisor(tx.role)

  tx.guard_rule(
    "only a supervisor can set someone else's name",
    by_supervisor or changes.sets_only_own_name(before, after, tx.user_id),
  )

  tx.guard_rule("a supervisor is never made a counter", changes.makes_nobody_a_counter(tx))
}

// These are about `shelves` and `packages`.
fn register_rules(before: State, after: State, edit tx: saved_state.Tx) {
  by_supervisor = roles.is_supervisor(tx.role)

  kept_to_supervisors = tx.keeps_rule(
    "only a supervisor changes the register",
    changes.leaves_register_alone(before, after) or by_supervisor,
  )
  proved require kept_to_supervisors

  kept_locked = tx.keeps_rule(
    "the register doesn't change during an inventory",
    changes.keeps_register_locked(before, after),
  )
  proved require kept_locked

  kept_logged = tx.keeps_rule(
    "each change to the register is logged",
    changes.logs_register_changes(before, after),
  )
  proved require kept_logged
}

fn inventory_rules(before: State, after: State, edit tx: saved_state.Tx) {
  by_supervisor = roles.is_supervisor(tx.role)

  kept_one_at_a_time = tx.keeps_rule(
    "a supervisor runs one inventory at a time",
    changes.takes_inventories_in_turn(before, after, by_supervisor),
  )
  proved require kept_one_at_a_time

  kept_open_until_counted = tx.keeps_rule(
    "closing needs every shelf to be handed in",
    changes.closes_only_when_counted(before, after),
  )
  proved require kept_open_until_counted
}

fn sheet_rules(before: State, after: State, edit tx: saved_state.Tx) {
  by_supervisor = roles.is_supervisor(tx.role)

  kept_fairly_assigned = tx.keeps_rule(
    "only a supervisor gives out or takes back a sheet",
    changes.assigns_sheets_fairly(before, after, by_supervisor),
  )
  proved require kept_fairly_assigned

  kept_own_writing = tx.keeps_rule(
    "only its own counter writes on a sheet",
    changes.writes_only_on_own_sheet(before, after, tx.user_id, by_supervisor),
  )
  proved require kept_own_writing

  kept_handed_in = tx.keeps_rule(
    "a sheet that's handed in never changes",
    changes.keeps_handed_in_sheets(before, after),
  )
  proved require kept_handed_in

  kept_to_open_inventory = tx.keeps_rule(
    "only the open inventory's sheets change",
    changes.touches_only_open_sheets(before, after),
  )
  proved require kept_to_open_inventory

  kept_turn_and_counter = tx.keeps_rule(
    "a sheet keeps its turn and its counter",
    changes.keeps_turns_and_counters(before, after),
  )
  proved require kept_turn_and_counter

  tx.guard_rule(
    "a new sheet comes after its shelf's others, which are handed in",
    changes.adds_sheets_last(before, after),
  )
}

fn review_rules(before: State, after: State, edit tx: saved_state.Tx) {
  by_supervisor = roles.is_supervisor(tx.role)

  kept_to_open_inventory = tx.keeps_rule(
    "only a supervisor reviews an open inventory",
    changes.reviews_only_open_inventory(before, after, by_supervisor),
  )
  proved require kept_to_open_inventory

  kept_to_repeated_labels = tx.keeps_rule(
    "ruling out a near match needs two counters",
    changes.rules_out_only_repeated(before, after),
  )
  proved require kept_to_repeated_labels

  kept_ruled_out =
    tx.keeps_rule("ruling out is never undone", changes.keeps_ruled_out(before, after))
  proved require kept_ruled_out
}

fn check_rules(before: State, after: State, edit tx: saved_state.Tx) {
  by_supervisor = roles.is_supervisor(tx.role)

  kept_to_open_inventory = tx.keeps_rule(
    "only a supervisor checks, in an open inventory",
    changes.checks_only_open_inventory(before, after, by_supervisor),
  )
  proved require kept_to_open_inventory

  kept_to_differences = tx.keeps_rule(
    "a check follows the latest count, where the counts differ",
    changes.checks_only_where_counts_differ(before, after),
  )
  proved require kept_to_differences

  kept_off_sheets =
    tx.keeps_rule("a check never changes a sheet", changes.checks_without_counting(before, after))
  proved require kept_off_sheets
}

fn log_rules(before: State, after: State, edit tx: saved_state.Tx) {
  kept_entries =
    tx.keeps_rule("the log is never rewritten", changes.keeps_log_entries(before, after))
  proved require kept_entries

  kept_results_logged = tx.keeps_rule(
    "whatever can change a result is logged",
    changes.logs_result_changes(before, after),
  )
  proved require kept_results_logged
}

// These are about `reports`, `final_overviews` and `final_results`.
fn report_rules(before: State, after: State, edit tx: saved_state.Tx) {
  kept_reports = tx.keeps_rule("a report never changes", changes.keeps_reports(before, after))
  proved require kept_reports

  kept_to_ending = tx.keeps_rule(
    "a report is only saved as its inventory ends",
    changes.reports_only_on_ending(before, after),
  )
  proved require kept_to_ending

  kept_words = tx.keeps_rule("a report's words never change", changes.keeps_words(before, after))
  proved require kept_words

  kept_together = tx.keeps_rule(
    "a report and its words are saved together",
    changes.saves_words_with_reports(before, after),
  )
  proved require kept_together

  tx.guard_rule(
    "an inventory ends with one result for every package",
    changes.ends_with_whole_report(before, after),
  )
  tx.guard_rule("a report agrees with the sheets", audit.reports_agree_with_sheets(before, after))
}
