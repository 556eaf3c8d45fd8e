// The dialog that moves misplaced packages, in the register, to where an inventory found them.
import extra/data_table
import widgets/dialog
import widgets/toasts
import ../../share/labels { Label }
import ../../src/inventories
import ../../src/moving { Misplaced }
import ./layout { LockedNotice }
import ./result_cells { Named }

pub view MoveDialog(number: Int, on.close) {
  live rows = Server.moving.list(number)
  live is_locked = Server.inventories.is_one_open()
  live movable = (@rows else []).filter(row => row.obstacle is none).map(row => row.label)

  // A tick stays if someone else's edit blocks its package, so that confirming is then refused. The
  // table's own selection isn't used, since it lets every row be ticked.
  var ticked = Set<Label>()

  live columns = [
    data_table.column("label", "Package", sortable: false, cell_class: "wrap"),
    data_table.column(
      "shelf",
      "Was registered on",
      sortable: false,
      width: 150,
      cell_class: "wrap",
    ),
    data_table.column("found_on", "Found on", sortable: false, cell_class: "wrap"),
  ]
  live table = data_table.table(@rows, it => it.label, @columns, is_paged: false)

  <dialog.Dialog class="roomy" aria-label="Misplaced packages" on.close={on.close()}>
    <h2>"Update the register"</h2>
    <form
      on.submit={
        moved = await Server.moving.move_all(number, @ticked.keys())
        toasts.show("Moved {moved.with_noun("package", "packages")}.", kind: :success)
        on.close()
      }
    >
      if @rows is some(rows) {
        <p>
          "{rows.size.with_noun("package was", "packages were")} misplaced. "
          "Tick each one that stays where it was found."
        </p>
      }
      if @is_locked == true { <LockedNotice/> }
      <label>
        <input
          type="checkbox"
          checked={not @movable.is_empty() and @movable.all(label => @ticked.has(label))}
          disabled={@movable.is_empty()}
          on.change={@ticked = if checked { Set.of(@movable + @ticked.keys()) } else { Set() }}
        />
        "Tick all that can be moved"
      </label>
      <data_table.Table table={@table} label="Packages to move" class="moves">
        view cell(row, field) {
          match field {
            "label" => <TickBox row={row} ticked={edit @ticked}/>
            "found_on" => <div class="explanation">
              <span>{row.found_on}</span>
              if row.obstacle is some(why) { <small class="muted">{why}</small> }
            </div>
            else => "{@table.cell_text(row, field)}"
          }
        }
      </data_table.Table>
      <footer>
        <button type="button" on.click={on.close()}>"Cancel"</button>
        <button class="primary" disabled={@ticked.is_empty() or @is_locked == true}>
          "Move {@ticked.size.with_noun("package", "packages")}"
        </button>
      </footer>
    </form>
  </dialog.Dialog>
}

view TickBox(row: Misplaced, edit ticked: Set<Label>) {
  live is_ticked = @ticked.has(row.label)

  <label>
    <input
      type="checkbox"
      aria-label="Move {row.label}"
      checked={@is_ticked}
      disabled={row.obstacle is not none and not @is_ticked}
      on.change={if checked { @ticked.add(row.label) } else { _ = @ticked.swap_remove(row.label) }}
    />
    <Named label={row.label} description={row.description} case_number=""/>
  </label>
}
