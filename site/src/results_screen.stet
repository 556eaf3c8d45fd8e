// Every registered package's result, and the unknown labels on a screen of their own.
import extra/data_table { DataTable, FilterOption, Query }
import ../../share/categories { Category }
import ../../src/results { Result }
import ./inventory_layout { InventoryLayout }
import ./ordering { RecountButton }

view ResultsScreen(
  number: Int,
  edit search: Text = "",
  edit filter: Text = "",
  edit sort: Text = "",
  edit page: Int = 1,
  edit page_size: Int = 25,
) at "/inventories/{number}/results" in InventoryLayout {
  live all = await Server.results.of(number)
  live query = Query {
    search: @search,
    filter: @filter,
    sort: @sort,
    page: @page,
    page_size: @page_size,
  }

  live options = Category.all.map(it => FilterOption { value: it.name, label: it.title })
  live columns = [
    data_table.column("label", "Package", cell_class: "wrap", also_shows: [
      "description", "case_number",
    ]),
    data_table.column("shelf", "Shelf", filter: true),
    data_table.column("category", "Result", options: @options),
    data_table.column("explanation", "Why", sortable: false, cell_class: "wrap"),
    data_table.actions_column("Recount", width: 150),
  ]
  live table = data_table.table(
    @all.packages,
    it => it.label,
    @columns,
    @query,
    on.query: (@search, @filter, @sort, @page, @page_size) = value.parts(),
  )

  <DataTable table={@table} label="Results" class="results">
    view cell(row, field) {
      match field {
        "label" => <PackageName row={row}/>
        "category" => <span class="badge is-{row.category.name}">{row.category.title}</span>
        "explanation" => <Explanation row={row}/>
        "actions" => if row.shelf_to_recount is some(shelf) {
          <RecountButton number={number} shelf={shelf} about={row.label}/>
        }
        else => "{@table.cell_text(row, field)}"
      }
    }
  </DataTable>
}

view UnknownScreen(number: Int) at "/inventories/{number}/unknown" in InventoryLayout {
  live all = await Server.results.of(number)
  live columns = [
    data_table.column("label", "Label"),
    data_table.column("shelf", "Shelf", filter: true),
    data_table.column("typed_by", "Typed by"),
    data_table.actions_column("Recount", width: 150),
  ]
  live table =
    data_table.table(@all.unknown, it => "{it.shelf}\n{it.label}", @columns, default_sort: "shelf")

  <p class="muted">
    "These were typed by a counter, but aren't in the register, and aren't suggested for any package."
  </p>
  <DataTable table={@table} label="Unknown labels" empty="There are no unknown labels.">
    view cell(row, field) {
      match field {
        "label" => <span class="tag">{row.label}</span>
        "actions" => <RecountButton number={number} shelf={row.shelf} about={row.label}/>
        else => "{@table.cell_text(row, field)}"
      }
    }
  </DataTable>
}

pub view PackageName(row: Result) {
  live about =
    [row.description[..], row.case_number[..]].filter(part => not part.is_empty()).join(" · ")

  <div class="package-name">
    <span class="tag">{row.label}</span><small class="muted">{@about}</small>
  </div>
}

pub view Explanation(row: Result) {
  <div class="explanation">
    if row.near_label is some(near) {
      <div class="near-match tag" aria-hidden="true">
        <Marked label={row.label} other={near}/>" ≈ "<Marked label={near} other={row.label}/>
      </div>
    }
    <span>{row.explanation}</span>
  </div>
}

// Marks the part of a label that's between what it shares with the other at each end.
view Marked(label: Str, other: Str) {
  live parts = split_at_difference(label.chars.list(), other.chars.list())

  <span>{@parts.0}<mark>{@parts.1}</mark>{@parts.2}</span>
}

fn split_at_difference(label: [Char], other: [Char]) -> (Text, Text, Text) {
  shortest = min(label.size, other.size)
  var head = 0, tail = 0
  while head < shortest and label[head] == other[head] { head += 1 }
  while head + tail < shortest and label[label.size - 1 - tail] == other[other.size - 1 - tail] {
    tail += 1
  }

  (
    joined(label[..head]),
    joined(label[head..label.size - tail]),
    joined(label[label.size - tail..]),
  )
}

fn joined(chars: [Char]) -> Text { chars.map(c => "{c}").join("") }
