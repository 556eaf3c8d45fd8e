// One shelf's counts, side by side with the register.
import icons { Icon }
import locale
import extra/data_table
import ../../src/shelf_record { HandIn, Line, ShelfRecord }
import ./inventory_layout { InventoryLayout }
import ./ordering { RecountButton }

view ShelfRecordScreen(
  number: Int,
  shelf: Text,
) at "/inventories/{number}/shelves/{shelf}" in InventoryLayout {
  live record = await Server.shelf_record.of(number, shelf)

  <header>
    <h2>{shelf}</h2>
    if not @record.counts.is_empty() {
      <RecountButton number={number} shelf={shelf} about="this shelf"/>
    }
  </header>
  if @record.counts.is_empty() {
    <p class="muted">"No count of this shelf has been handed in."</p>
  }
  <ul class="list hand-ins">
    for i, count in @record.counts {
      <HandInRow
        count={count}
        stands={i == @record.counts.size - 1}
        check_count={@record.check_count}
      />
    }
  </ul>
  <SideBySide shelf={shelf} record={@record}/>
}

view HandInRow(count: HandIn, stands: Bool, check_count: Int) {
  live amendment = if check_count == 0 {
    ""
  } else {
    ", with {check_count.with_noun("check", "checks")}"
  }

  <li>
    <div>
      {count.counter}
      <small>"Handed in {locale.date_time(count.handed_in_at)}"</small>
      if not count.remarks.is_blank() { <q class="remarks">{count.remarks}</q> }
    </div>
    <span class="badge" class.primary={stands}>
      {if stands { "This count stands{@amendment}" } else { "Replaced by a recount" }}
    </span>
  </li>
}

view SideBySide(shelf: Str, record: ShelfRecord) {
  // A count's column is named by its position.
  live count_columns = List.filled_by(
    record.counts.size,
    i => data_table.column("{i}", record.counts[i].counter, has_data: false),
  )
  live columns = [
    data_table.column("label", "Label"),
    data_table.column("description", "Description", cell_class: "wrap"),
    data_table.column("home", "Registered on"),
  ] + @count_columns
  live table = data_table.table(record.lines, line => line.label, @columns)

  <data_table.Table
    table={@table}
    label="Counts of {shelf}"
    empty="Nothing is registered or typed here."
  >
    view cell(line, field) {
      match field {
        "label" => <span class="tag">{line.label}</span>
        "description" => "{line.description}"
        "home" => <Home line={line} shelf={shelf}/>
        else => <Tick is_typed={line.typed_in.get(field.to_int() else -1) == true}/>
      }
    }
  </data_table.Table>
  <data_table.Footer table={@table}/>
}

view Home(line: Line, shelf: Str) {
  match line.home {
    none => <span class="badge is-unknown">"Not registered"</span>
    some(home) if home == shelf => "{home}"
    some(home) => <span class="badge is-misplaced">{home}</span>
  }
}

view Tick(is_typed: Bool) {
  if is_typed {
    <span class="tick"><Icon name={icons.check}/>"Typed"</span>
  } else {
    <span class="tick danger"><Icon name={icons.minus}/>"Not typed"</span>
  }
}
