// The report for the court's file, to print or to download as a spreadsheet.
import csv
import icons { Icon }
import ../../share/categories { Category }
import ../../src/overview { ShelfProgress }
import ../../src/records { Status }
import ../../src/results { Disputed, OtherNote, Result, Results, Unknown }
import ./dispute_cells { DisputeCells, registration, signature, verdict }
import ./inventory_layout { InventoryLayout }
import ./result_cells { Explanation, Note, PackageName }
import ./review_controls { NoteButton }

view ReportScreen(number: Int) at "/inventories/{number}/report" in InventoryLayout {
  live summary = await Server.overview.of(number)
  live all = await Server.results.of(number)

  <div class="row screen-only">
    <p class="muted">"The report lists what needs attention. The spreadsheet has every package."</p>
    <button class="end" on.click={download(number, @summary.heading.status, @all)}>
      <Icon name={icons.download}/>"Download CSV"
    </button>
    <button class="primary" on.click={Window.print()}><Icon name={icons.printer}/>"Print"</button>
  </div>
  if @all.is_open {
    <p class="alert warning">
      "This is a draft. The inventory is still open, so its results may change."
    </p>
  }

  for category in [Category.missing, :possibly_mistyped, :misplaced] key category {
    <PackageSection
      title={category.title}
      rows={@all.packages.filter(it => it.category == category)}
    />
  }
  for category in [Category.found, :not_counted] key category {
    <PackageSection
      title="{category.title}, with remarks"
      rows={@all.packages.filter(it => it.category == category and has_remarks(it))}
    />
  }
  if not @all.unknown.is_empty() { <UnknownSection rows={@all.unknown}/> }
  if not @all.other_notes.is_empty() {
    <OtherNotesSection number={number} rows={@all.other_notes} is_open={@all.is_open}/>
  }
  if not @all.disputes.is_empty() {
    <DisputesSection number={number} rows={@all.disputes} reliance={@all.reliance}/>
  }
  <CountersSection shelves={@summary.shelves}/>
  <div class="signatures"><span>"Supervisor"</span><span>"Witness"</span><span>"Date"</span></div>
}

fn has_remarks(row: Result) -> Bool { not row.explanation.is_empty() or not row.note.is_blank() }

view PackageSection(title: Str, rows: List<Result>) {
  if rows.is_empty() { return }

  <section class="report">
    <h2>"{title} ({rows.size})"</h2>
    <ul>
      for row in rows {
        <li>
          <PackageName row={row}/><span>"Registered on {row.shelf}"</span><Explanation row={row}/>
        </li>
      }
    </ul>
  </section>
}

view UnknownSection(rows: List<Unknown>) {
  <section class="report">
    <h2>"Unknown labels ({rows.size})"</h2>
    <ul>
      for i, row in rows key i {
        <li>
          <span class="tag">{row.label}</span>
          <span>"Seen on {row.shelf}"</span>
          <div>{row.explanation} <Note text={row.note}/></div>
        </li>
      }
    </ul>
  </section>
}

view OtherNotesSection(number: Int, rows: List<OtherNote>, is_open: Bool) {
  <section class="report">
    <h2>"Other notes ({rows.size})"</h2>
    <ul>
      for row in rows {
        <li>
          <span class="tag">{row.label}</span>
          <span>{once_unknown}</span>
          <div class="row">
            <Note text={row.note}/>
            if is_open {
              <div class="screen-only">
                <NoteButton number={number} label={row.label} note={row.note}/>
              </div>
            }
          </div>
        </li>
      }
    </ul>
  </section>
}

const once_unknown = "Listed as unknown earlier"

view DisputesSection(number: Int, rows: List<Disputed>, reliance: Str) {
  <section class="report">
    <h2>"Disputes ({rows.size})"</h2>
    <p>{reliance}</p>
    <ul class="disputes">
      for row in rows key (row.shelf, row.label) {
        <li><DisputeCells number={number} row={row} may_answer={false}/></li>
      }
    </ul>
  </section>
}

view CountersSection(shelves: List<ShelfProgress>) {
  <section class="report">
    <h2>"Who counted"</h2>
    <ul class="who-counted">
      for shelf in shelves {
        counts =
          shelf.turns.filter(it => it.is_handed_in).map(it => "{it.counter} ({it.label_count})")
        <li>
          <strong>{shelf.name}</strong>
          <span>"{shelf.registered} registered"</span>
          <span>
            {if counts.is_empty() { "Nobody" } else { counts.join(", then ") }}
          </span>
          for turn in shelf.turns if not turn.remarks.is_blank() {
            <em class="remarks">"{turn.counter}: {turn.remarks}"</em>
          }
        </li>
      }
    </ul>
  </section>
}

fn download(number: Int, status: Status, all: Results) {
  var sheet = csv.Writer.for_people(',', List.filled(7, csv.ColumnFormat.words))
  sheet.write_row(["Label", "Description", "Case", "Shelf", "Result", "Why", "Note"])
  for it in all.packages {
    sheet.write_row([
      it.label,
      it.description,
      it.case_number,
      it.shelf,
      it.category.title,
      it.explanation,
      it.note,
    ])
  }

  for it in all.unknown {
    sheet.write_row([it.label, "", "", it.shelf, "Unknown label", it.explanation, it.note])
  }

  for it in all.other_notes {
    sheet.write_row([it.label, "", "", "", once_unknown, "", it.note])
  }

  for it in all.disputes {
    checked = it.answer.map(answer => " {signature(answer)}.") else ""
    why = "{it.explanation} {registration(it)}.{checked}"
    sheet.write_row([
      it.label,
      it.description,
      it.case_number,
      it.shelf,
      "Dispute: {verdict(it)}",
      why,
      "",
    ])
  }

  // Excel needs the byte-order mark to read accents.
  text = "\u{feff}{sheet.take_text()}"
  Files.download(Files.from_bytes("inventory-{number}-{status.name}.csv", "text/csv", text))
}
