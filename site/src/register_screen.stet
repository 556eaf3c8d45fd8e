// The register, as a table to search and edit.
import icons { Icon }
import extra/data_table { DataTable }
import ../../src/inventories
import ../../src/register { Listed }
import ../../src/shelves
import ./import_dialog { ImportDialog }
import ./layout { LockedNotice, Shell }
import ./package_dialogs { AddDialog, EditDialog }

view RegisterScreen() at "/register" in Shell {
  live packages = await Server.register.list()
  live all_shelves = await Server.shelves.list()
  live is_locked = await Server.inventories.is_one_open()
  var is_adding = false
  var is_importing = false
  var editing_id: Text? = none

  <title>"Register"</title>
  <header>
    <hgroup>
      <h1>"Register"</h1>
      <p>
        "{@packages.size.with_noun("package", "packages")} on {@all_shelves.size.with_noun("shelf", "shelves")}. Counters never see this."
      </p>
    </hgroup>
    if not @is_locked {
      <div class="row">
        <button on.click={@is_importing = true}><Icon name={icons.file_up}/>"Import"</button>
        <button class="primary" on.click={@is_adding = true}>
          <Icon name={icons.plus}/>"Add a package"
        </button>
      </div>
    }
  </header>
  if @is_locked { <LockedNotice/> }
  <PackageTable packages={@packages} is_locked={@is_locked} on.edit={@editing_id = value}/>

  if @is_importing { <ImportDialog on.close={@is_importing = false}/> }
  if @is_adding {
    <AddDialog all_shelves={@all_shelves} on.close={@is_adding = false}/>
  }
  if @packages.first_where(it => it.id == @editing_id) is some(listed) {
    <EditDialog
      key={listed.id}
      listed={listed}
      all_shelves={@all_shelves}
      on.close={@editing_id = none}
    />
  }
}

view PackageTable(packages: List<Listed>, is_locked: Bool, on.edit: Text) {
  live columns = [
    data_table.column("details.label", "Label"),
    data_table.column("details.description", "Description", cell_class: "wrap"),
    data_table.column("details.case_number", "Case"),
    data_table.column("details.shelf", "Shelf", filter: true),
    data_table.actions_column("Edit"),
  ]
  live table = data_table.table(packages, it => it.id, @columns, default_sort: "details.label")

  <DataTable table={@table} label="Packages" empty="No packages are registered yet.">
    view cell(listed, field) {
      label = listed.details.label
      match field {
        "details.label" => <span class="tag">{label}</span>
        "actions" if is_locked => {}
        "actions" => <button
          class="ghost icon small"
          aria-label="Edit {label}"
          on.click={on.edit(listed.id)}
        >
          <Icon name={icons.pencil}/>
        </button>
        else => "{@table.cell_text(listed, field)}"
      }
    }
  </DataTable>
}
