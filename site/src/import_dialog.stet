// The dialog that adds a spreadsheet to the register.
import calls
import icons { Icon }
import uploads
import widgets/dialog
import widgets/toasts
import ../../src/importing { Imported }

pub view ImportDialog(on.close) {
  var text = ""

  fn read_file(files: List<File>) {
    file = files.first() else return
    @text = await Files.read_text(file) else fail calls.invalid("That file can't be read as text.")
  }

  <dialog.Dialog class="roomy" aria-label="Import packages" on.close={on.close()}>
    <h2>"Import packages"</h2>
    <form
      on.submit={
        imported = await Server.importing.add_all(@text)
        if imported.left_out.is_empty() {
          toasts.show(summary(imported), kind: :success)
        } else {
          // This stays until it's dismissed, since nothing else says what was left out.
          toasts.show(summary(imported), kind: :warning, duration: 0s)
        }

        on.close()
      }
    >
      <label>
        "Paste rows from a spreadsheet"
        <textarea
          class="pasted"
          value={edit @text}
          placeholder={example}
          required
          autofocus
        ></textarea>
        <small>
          "Columns are found by these headings, or else are taken in this order. New shelves are added for you."
        </small>
      </label>
      <footer>
        <uploads.FileButton
          class="ghost"
          accept=".csv,.tsv,.txt"
          multiple={false}
          on.files={await read_file(value)}
        >
          <Icon name={icons.file_up}/>"Open a CSV file"
        </uploads.FileButton>
        <button type="button" on.click={on.close()}>"Cancel"</button>
        <button class="primary">"Import them"</button>
      </footer>
    </form>
  </dialog.Dialog>
}

const example = "Label, Shelf, Description, Case\nEV-26-0412, A-1, Folding knife, CR-26-118"

fn summary(imported: Imported) -> Text {
  var text = "Added {imported.added.with_noun("package", "packages")}"
  if imported.new_shelves > 0 {
    text.add(" and {imported.new_shelves.with_noun("shelf", "shelves")}")
  }

  if imported.already_there > 0 {
    text.add(", and skipped {imported.already_there} already registered")
  }

  if not imported.left_out.is_empty() {
    names = imported.left_out.map(heading => "“{heading}”")
    text.add(". Left out {names.size.with_noun("column", "columns")}: {names.join(", ")}")
  }

  "{text}."
}
