// The dialogs that add a package to the register, edit one and remove one.
import calls
import editing { Draft }
import widgets/dialog
import widgets/toasts
import ../../share/labels { Label }
import ../../src/register { Details, Listed }
import ../../src/shelves { Shelf }
import ./layout { Field }

// It stays open, and keeps the shelf and the case, since packages come in batches.
pub view AddDialog(all_shelves: List<Shelf>, on.close) {
  var draft = Draft<Details>.blank()

  fn start_next() {
    toasts.show("{@draft.label.text()} is registered.", kind: :success)
    @draft.label = Draft<Label>.blank()
    @draft.description.set("")
    Window.focus("label-field")
  }

  <dialog.Dialog aria-label="Add a package" on.close={on.close()}>
    <h2>"Add a package"</h2>
    if all_shelves.is_empty() {
      <p>"Every package goes on a shelf, so " <a href="/shelves">"add a shelf"</a> " first."</p>
    } else {
      <form
        edits={edit @draft}
        key={1}
        on.submit={
          await Server.register.add(form)
          start_next()
        }
      >
        <PackageFields draft={edit @draft} all_shelves={all_shelves}/>
        <footer>
          <button type="button" on.click={on.close()}>"Done"</button>
          <button class="primary">"Register"</button>
        </footer>
      </form>
    }
  </dialog.Dialog>
}

pub view EditDialog(listed: Listed, all_shelves: List<Shelf>, on.close) {
  var draft = Draft.of(listed.details)
  var is_removing = false

  <dialog.Dialog aria-label="Edit a package" on.close={on.close()}>
    <h2>"{if @is_removing { "Remove" } else { "Edit" }} {listed.details.label}"</h2>
    if @is_removing {
      <RemovalForm listed={listed} on.close={on.close()}/>
    } else {
      <form
        edits={edit @draft}
        key={listed.id}
        on.submit={
          await Server.register.update(listed.id, form)
          on.close()
        }
      >
        <PackageFields draft={edit @draft} all_shelves={all_shelves}/>
        <footer>
          <button type="button" class="ghost danger" on.click={@is_removing = true}>
            "Remove…"
          </button>
          <button type="button" on.click={on.close()}>"Cancel"</button>
          <button class="primary">"Save"</button>
        </footer>
      </form>
    }
  </dialog.Dialog>
}

view RemovalForm(listed: Listed, on.close) {
  live decision = calls.deciding_on(listed)

  <form on.submit={await Server.register.remove(@decision.seen, form)}>
    <p>"It won't be looked for in later inventories. The log keeps its details and your reason."</p>
    <Field
      label="Reason"
      name="reason"
      placeholder="Released to its owner by court order"
      required
      autofocus
    />
    <footer>
      <button type="button" on.click={on.close()}>"Cancel"</button>
      <button class="danger">"Remove from the register"</button>
    </footer>
  </form>
}

view PackageFields(edit draft: Draft<Details>, all_shelves: List<Shelf>) {
  <Field
    label="Label"
    id="label-field"
    class="tag"
    value={edit @draft.label}
    autocomplete="off"
    required
    autofocus
  />
  <Field label="Description" value={edit @draft.description} autocomplete="off"/>
  <Field label="Case number" value={edit @draft.case_number} autocomplete="off"/>
  <label>
    "Shelf"
    <select value={edit @draft.shelf} required>
      <option value="">"Choose a shelf"</option>
      for shelf in all_shelves { <option value={shelf.name}>{shelf.name}</option> }
    </select>
  </label>
}
