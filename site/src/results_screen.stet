// Every registered package's result, and the unknown labels on a screen of their own.
import extra/data_table { DataTable, FilterOption, Query }
import ../../share/categories { Category }
import ../../share/names { Remarks }
import ../../src/results { Disputed, Result }
import ./dispute_cells { Questions }
import ./inventory_layout { InventoryLayout }
import ./ordering { RecountButton }
import ./result_cells { Explanation, Note, PackageName }
import ./review_controls { NoteButton, RuleOutButton }

view ResultsScreen(
  number: Int,
  edit filter: Text = "",
  edit sort: Text = "",
  edit page: Int = 1,
  edit page_size: Int = 25,
) at "/inventories/{number}/results" in InventoryLayout {
  live all = await Server.results.of(number)

  // This isn't in the address, where a counter could find it in a shared browser's history.
  var search = ""

  live query = Query {
    search: @search,
    filter: @filter,
    sort: @sort,
    page: @page,
    page_size: @page_size,
  }

  live options = Category.all.map(it => FilterOption { value: it.name, label: it.title })
  live columns = [
    data_table.column("label", "Package", cell_class: "wrap", also_shows: [
      "description", "case_number",
    ]),
    data_table.column("shelf", "Shelf", filter: true),
    data_table.column("category", "Result", options: @options),
    data_table.column("explanation", "Why", sortable: false, cell_class: "wrap"),
    data_table.actions_column("Actions", width: 170),
  ]
  live table = data_table.table(
    @all.packages,
    it => it.label,
    @columns,
    @query,
    on.query: (@search, @filter, @sort, @page, @page_size) = value.parts(),
  )

  <DataTable table={@table} label="Results" class="results">
    view cell(row, field) {
      match field {
        "label" => <PackageName row={row}/>
        "category" => <span class="badge is-{row.category.name}">{row.category.title}</span>
        "explanation" => {
          <Explanation row={row}/>
          if @all.is_open and row.may_rule_out and row.suggestion is some(near) {
            <RuleOutButton number={number} label={row.label} near={near}/>
          }
          if @all.is_open {
            <Questions number={number} rows={@all.disputes.filter(it => bears_on(it, row))}/>
          }
        }
        "actions" => if @all.is_open {
          <Actions number={number} label={row.label} note={row.note} shelf={row.shelf_to_recount}/>
        }
        else => "{@table.cell_text(row, field)}"
      }
    }
  </DataTable>
}

fn bears_on(dispute: Disputed, row: Result) -> Bool {
  dispute.label == row.label
    or (row.suggestion?.label == dispute.label and row.suggestion?.shelf == dispute.shelf)
}

view UnknownScreen(number: Int) at "/inventories/{number}/unknown" in InventoryLayout {
  live all = await Server.results.of(number)
  live columns = [
    data_table.column("label", "Label"),
    data_table.column("shelf", "Shelf", filter: true),
    data_table.column("typed_by", "Typed by", cell_class: "wrap"),
    data_table.column("note", "Note", sortable: false, cell_class: "wrap"),
    data_table.actions_column("Actions", width: 170),
  ]
  live table =
    data_table.table(@all.unknown, it => "{it.shelf}\n{it.label}", @columns, default_sort: "shelf")

  <p class="muted">
    "These were typed by a counter, but aren't in the register, and aren't suggested for any package."
  </p>
  <DataTable table={@table} label="Unknown labels" empty="There are no unknown labels.">
    view cell(row, field) {
      match field {
        "label" => <span class="tag">{row.label}</span>
        "typed_by" => {
          disputes = @all.disputes.filter(it => it.label == row.label)
          {if disputes.any(it => it.answer is not none) { row.explanation } else { row.typed_by }}
          if @all.is_open {
            <Questions number={number} rows={disputes.filter(it => it.shelf == row.shelf)}/>
          }
        }
        "note" => <Note text={row.note}/>
        "actions" => if @all.is_open {
          <Actions number={number} label={row.label} note={row.note} shelf={row.shelf}/>
        }
        else => "{@table.cell_text(row, field)}"
      }
    }
  </DataTable>
}

view Actions(number: Int, label: Str, note: Remarks, shelf: Text?) {
  <div class="row-actions">
    if shelf is some(name) {
      <RecountButton number={number} shelf={name} about={label}/>
    }
    <NoteButton number={number} label={label} note={note}/>
  </div>
}
