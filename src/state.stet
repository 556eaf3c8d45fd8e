// What the server saves, and the rules that every change has to follow. NOTES.md has the same rules
// in a user's words.
import unicode
import server/members
import server/private_rows { Private }
import server/saved_state
import server/store
import ../share/names { ShelfName, UserName }
import ./audit
import ./changes
import ./overview { Overview }
import ./records {
  Check, CheckKey, Event, Inventory, LabelHash, Package, PackageIndexes, Report, Review, Sheet,
  SheetIndexes, SheetKey, ShelfIndexes,
}
import ./results { Results }
import ./roles { Role }
import ./standing

// Only access.stet and the rules below can look inside a Private row, as main.stet claims.
pub type State {
  pub names: store.Table<Text, UserName> = store.Table(),  // by user id

  // The key is the name's `unicode.name_key`.
  pub shelves: store.Table<Text, ShelfName, store.InMemory, ShelfIndexes> = store.Table(),
  pub packages: store.Table<Text, Private<Package>, store.InMemory, PackageIndexes> = store.Table(),
  pub inventories: store.Table<Int, Inventory> = store.Table(),  // numbered from 1
  pub sheets: store.Table<SheetKey, Sheet, store.InMemory, SheetIndexes> = store.Table(),
  pub checks: store.Table<CheckKey, Private<Check>> = store.Table(),
  pub reviews: store.Table<(Int, LabelHash), Private<Review>> = store.Table(),  // by inventory
  pub reports: store.Table<Int, Private<Report>> = store.Table(),               // by inventory
  pub log: store.Table<Int, Private<Event>> = store.Table(),                    // numbered from 1

  // What the screens said of each inventory as it ended, word for word. Those that ended before
  // these tables were added have only a report.
  pub final_overviews: store.Table<Int, Private<Overview>> = store.Table(),
  pub final_results: store.Table<Int, Private<Results>> = store.Table(),
}

pub State is store.Tables

// Only the newest inventory can be open.
pub fn State.open_inventory(self) -> Int? {
  // The rules and the mutations both ask this, so only these claims would notice a mistake in it.
  claim if result is some(number) { @inventories.row(number)?.status == :open }
  claim (result is none) == (@inventories.row(@inventories.size())?.status != :open)

  newest = @inventories.size()
  if @inventories.get(newest)?.status == :open { newest } else { none }
}

pub const database = saved_state.Database<State>.new()

// Users sign in with an email address that they've shown is theirs. Their session is in a cookie.
pub const store_options: saved_state.Options = saved_state.Options {
  members: members.Options {
    token_transport: :cookie,
    names: :confirmed_emails,
    top_role: Role.admin.rank(),  // so that an admin who leaves can be removed by another
  },
  max_change_bytes: 128 << 20,  // Ending an inventory saves two large rows, of up to 64 MiB each.
}

pub State is saved_state.Stored {
  keeps_members = true
  keeps_jobs = true
  staff_role = Role.supervisor.rank()  // The lowest rank for an export that takes `Staff`.

  // This runs after every change, whichever mutation made it. If a rule is broken, nothing is
  // saved. Each `proved require` has `stet prove` show that no mutation can break its rule.
  fn rules(before: State, after: State, edit tx: saved_state.Tx) {
    State {
      names,
      shelves: _,
      packages,
      inventories,
      sheets,
      checks: _,
      reviews: _,
      reports,
      log,
      final_overviews,
      final_results,
    } = after

    by_supervisor = roles.is_supervisor(tx.role)

    only_own_name = names.all_changes(before.names, (member_id, _, _) => member_id == tx.user_id)
    tx.guard_rule("only a supervisor can set someone else's name", only_own_name or by_supervisor)

    nobody_made_counter = tx.members.new_roles().all(given => roles.is_supervisor(given.role))
    tx.guard_rule("a supervisor is never made a counter", nobody_made_counter)

    is_register_same = changes.leaves_register_alone(before, after)
    kept_register =
      tx.keeps_rule("only a supervisor changes the register", is_register_same or by_supervisor)
    proved require kept_register

    is_unlocked =
      is_register_same or (before.open_inventory() is none and after.open_inventory() is none)
    kept_lock = tx.keeps_rule("the register doesn't change during an inventory", is_unlocked)
    proved require kept_lock

    is_logged = is_register_same or log.size() > before.log.size()
    kept_logged = tx.keeps_rule("each change to the register is logged", is_logged)
    proved require kept_logged

    kept_log = tx.keeps_rule("the log is never rewritten", log.all_old_rows(before.log, _ => false))
    proved require kept_log

    is_in_turn = changes.takes_inventories_in_turn(before, after, by_supervisor)
    kept_turns = tx.keeps_rule("a supervisor runs one inventory at a time", is_in_turn)
    proved require kept_turns

    is_assigned = changes.assigns_sheets_fairly(before, after, by_supervisor)
    kept_assigned = tx.keeps_rule("only a supervisor gives out or takes back a sheet", is_assigned)
    proved require kept_assigned

    is_own_writing = sheets.all_changes(before.sheets, (key, old_sheet, new_sheet) => {
      old_sheet is none or new_sheet is none or (key.2 == tx.user_id and not by_supervisor)
    })

    kept_writing = tx.keeps_rule("only its own counter writes on a sheet", is_own_writing)
    proved require kept_writing

    was_unfinished = sheets.all_old_rows(before.sheets, sheet => sheet.handed_in_at is none)
    kept_handed_in = tx.keeps_rule("a sheet that's handed in never changes", was_unfinished)
    proved require kept_handed_in

    is_current = sheets.all_changes(before.sheets, (key, _, _) => before.open_inventory() == key.0)
    kept_current = tx.keeps_rule("only the open inventory's sheets change", is_current)
    proved require kept_current

    is_same_count = changes.keeps_turns_and_counters(before, after)
    kept_count = tx.keeps_rule("a sheet keeps its turn and its counter", is_same_count)
    proved require kept_count

    is_last = changes.adds_sheets_last(before, after)
    tx.guard_rule("a new sheet comes after its shelf's others, which are handed in", is_last)

    is_reviewable = changes.reviews_only_open_inventory(before, after, by_supervisor)
    kept_reviews = tx.keeps_rule("only a supervisor reviews an open inventory", is_reviewable)
    proved require kept_reviews

    is_repeated = changes.rules_out_only_repeated(before, after)
    kept_repeated = tx.keeps_rule("ruling out a near match needs two counters", is_repeated)
    proved require kept_repeated

    kept_ruled_out =
      tx.keeps_rule("ruling out is never undone", changes.keeps_ruled_out(before, after))
    proved require kept_ruled_out

    is_checkable = changes.checks_only_open_inventory(before, after, by_supervisor)
    kept_checks = tx.keeps_rule("only a supervisor checks, in an open inventory", is_checkable)
    proved require kept_checks

    is_disputed = changes.checks_only_where_counts_differ(before, after)
    kept_disputed =
      tx.keeps_rule("a check follows the latest count, where the counts differ", is_disputed)
    proved require kept_disputed

    is_apart = changes.checks_without_counting(before, after)
    kept_apart = tx.keeps_rule("a check never changes a sheet", is_apart)
    proved require kept_apart

    is_noticed = changes.leaves_results_alone(before, after) or changes.logs_a_step(before, after)
    kept_noticed = tx.keeps_rule("whatever can change a result is logged", is_noticed)
    proved require kept_noticed

    is_counted = changes.closes_only_when_counted(before, after)
    kept_counted = tx.keeps_rule("closing needs every shelf to be handed in", is_counted)
    proved require kept_counted

    kept_reports =
      tx.keeps_rule("a report never changes", reports.all_old_rows(before.reports, _ => false))
    proved require kept_reports

    is_ending = changes.reports_only_on_ending(before, after)
    kept_ending = tx.keeps_rule("a report is only saved as its inventory ends", is_ending)
    proved require kept_ending

    is_unreworded = final_overviews.all_old_rows(before.final_overviews, _ => false)
      and final_results.all_old_rows(before.final_results, _ => false)
    kept_words = tx.keeps_rule("a report's words never change", is_unreworded)
    proved require kept_words

    is_worded = changes.saves_words_with_reports(before, after)
    kept_worded = tx.keeps_rule("a report and its words are saved together", is_worded)
    proved require kept_worded

    is_reported = inventories.all_changes(before.inventories, (number, _, new_row) => {
      status = new_row?.status else return true
      stored = reports.get(number) else return status is :open
      report = stored.read(private_rows.read_as(stored.owner)) else return false
      register =
        packages.all().values().filter_map(it => copy it.read(private_rows.read_as(it.owner)))
      report.covers(register, status)
    })

    tx.guard_rule("an inventory ends with one result for every package", is_reported)
    tx.guard_rule("a report agrees with the sheets", audit.reports_agree_with_sheets(before, after))

    // That guard only looks at the categories. This proves all that meaning.stet asks of a report.
    if not tx.skips_proof {
      proved require every number: Int {
        if before.reports.row(number) is none and reports.row(number) is not none {
          standing.is_reported(before, after, number)
        }
      }

      proved require every number: Int {
        if before.final_results.row(number) is none and final_results.row(number) is not none {
          results.are_saved_as_reported(after, number)
        }
      }
    }
  }

  // These hold for all the rows, and are tested when a new release starts too.
  fn invariants(before: State, after: State, edit checks: saved_state.Checks) {
    State { shelves, packages, .. } = after
    is_on_shelf = packages.all_changes(before.packages, (_, _, new_row) => {
      stored = new_row else return true
      saved = stored.read(private_rows.read_as(stored.owner)) else return false
      shelves.get(unicode.name_key(saved.shelf)) == saved.shelf
    })

    checks.guard_rule("every package is on a shelf that exists", is_on_shelf)
    was_empty =
      shelves.all_old_rows(before.shelves, name => packages.count_by(it => it.shelf, name) == 0)
    checks.guard_rule("a shelf that has packages isn't removed", was_empty)
  }
}
