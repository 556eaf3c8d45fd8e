// The dialog that moves an inventory's misplaced packages, in the register, to where they were found.
import extra/data_table
import widgets/dialog
import ../../src/moving { Misplaced }
import ./result_cells { Named }

pub view MoveDialog(number: Int, on.close) {
  live rows = Server.moving.list(number)
  live columns = [
    data_table.column("label", "Package", sortable: false, cell_class: "wrap"),
    data_table.column("shelf", "Registered on", sortable: false, cell_class: "wrap"),
    data_table.column("found_on", "Found on", sortable: false, cell_class: "wrap"),
  ]
  live table = data_table.table(@rows, it => it.label, @columns, is_paged: false)

  <dialog.Dialog class="roomy" aria-label="Misplaced packages" on.close={on.close()}>
    <h2>"Update the register"</h2>
    <data_table.Table table={@table} label="Packages to move" class="moves">
      view cell(row, field) {
        match field {
          "label" => <Named label={row.label} description={row.description} case_number=""/>
          "found_on" => <div class="explanation">
            <span>{row.found_on}</span>
            if row.obstacle is some(why) { <small class="muted">{why}</small> }
          </div>
          else => "{@table.cell_text(row, field)}"
        }
      }
    </data_table.Table>
    <footer><button type="button" on.click={on.close()}>"Cancel"</button></footer>
  </dialog.Dialog>
}
