// The controls with which a supervisor adds to a result.
import editing { Draft }
import icons { Icon }
import widgets/dialog
import ../../share/names { Remarks }
import ../../src/near_match { Placed }
import ../../src/reviewing

pub view NoteButton(number: Int, label: Str, note: Remarks) {
  var is_editing = false

  <button
    class="ghost icon small"
    aria-label="Note on {label}"
    data-tip="Write a note"
    on.click={@is_editing = true}
  >
    <Icon name={icons.message_square_text}/>
  </button>
  if @is_editing {
    <NoteDialog number={number} label={label} note={note} on.close={@is_editing = false}/>
  }
}

view NoteDialog(number: Int, label: Str, note: Remarks, on.close) {
  var draft = Draft.of(note)

  <dialog.Dialog class="in-cell" aria-label="Write a note" on.close={on.close()}>
    <h2>"Note on {label}"</h2>
    <form
      edits={edit @draft}
      key={label}
      on.submit={
        await Server.reviewing.set_note(number, label, form)
        on.close()
      }
    >
      <label>
        "Your note"
        <textarea
          value={edit @draft}
          placeholder="Signed out to Courtroom 4 for trial"
          autofocus
        ></textarea>
        <small>"It goes in the report, and doesn't change the result."</small>
      </label>
      <footer>
        <button type="button" on.click={on.close()}>"Cancel"</button>
        <button class="primary">"Save"</button>
      </footer>
    </form>
  </dialog.Dialog>
}

pub view RuleOutButton(number: Int, label: Str, near: Placed) {
  fn rule_out() {
    question = "Is {near.label} on {near.shelf} a different package?"
    outcome = "It will never again be suggested from that shelf, which may leave {label} missing. This can't be undone."
    if await dialog.confirm(question, outcome, accept: "Rule it out", is_destructive: true) {
      await Server.reviewing.rule_out(number, label, near)
    }
  }

  <button class="link" aria-label="Rule out {near.label}" on.click={await rule_out()}>
    "It's a different package"
  </button>
}
