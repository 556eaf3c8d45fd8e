// Where a counter types the labels on one shelf. It's made for a phone, or a barcode scanner.
import icons { Icon }
import router
import widgets/toasts
import ../../share/labels { Label }
import ../../src/counting
import ./hand_in_dialog { HandInDialog }
import ./layout { Shell }

view SheetScreen(inventory: Int, shelf: Text) at "/count/{inventory}/{shelf}" in Shell {
  live saved = await Server.counting.my_labels(inventory, shelf)
  var typed = ""

  // A scanner types wherever the focus is, and beeps whether or not the field had it.
  fn redirect_to_field(event: KeyEvent) {
    is_character = event.key.char_count() == 1 and event.key != " "
    if event.in_text_field or not is_character or event.ctrl or event.alt or event.meta { return }
    event.prevent_default()
    @typed.add(event.key)
    Window.focus("label-field")
  }

  <title>"Count {shelf}"</title>
  <div class="stack counter-column" on.keydown={redirect_to_field(event)}>
    <a class="back" href="/"><Icon name={icons.arrow_left}/>"Your shelves"</a>
    <h1>"Count {shelf}"</h1>
    if @saved is some(saved) {
      <CountSheet inventory={inventory} shelf={shelf} saved={saved} typed={edit @typed}/>
    } else {
      <p class="alert success">"You've handed in this shelf. Thank you."</p>
    }
  </div>
}

// A label that's on its way to the server, or that didn't get there. A label that's lost quietly
// would be reported as a missing package, so it stays on the screen until it's dealt with.
data Unsaved { key id: Int, label: Label, problem: Text? = none }

view CountSheet(inventory: Int, shelf: Str, saved: List<Label>, edit typed: Text) {
  var unsaved: List<Unsaved> = []
  var last_id = 0
  var is_handing_in = false

  task warn_before_leaving {
    run while not @unsaved.is_empty()

    await router.ask_before_leaving("Some labels aren't saved yet. Leave anyway?")
  }

  fn enter(label: Label) {
    @last_id += 1
    @unsaved.push(Unsaved { id: @last_id, label })
    send(@last_id, label)
  }

  fn forget(id: Int) { @unsaved.retain(it => it.id != id) }

  // The field is free again at once, and the labels are saved in the order that they were typed.
  action send(id: Int, label: Label) {
    queue if running

    await Server.counting.add_label(inventory, shelf, label) catch error {
      if error.code != "repeated_label" {
        for edit entry in @unsaved {
          if entry.id == id { entry.problem = error.message }
        }

        return
      }

      toasts.show(error.message, kind: :warning)
    }

    forget(id)
  }

  <form
    class="label-entry"
    on.submit={
      if not @typed.is_blank() { enter(labels.tidy(@typed)) }
      @typed = ""
      Window.focus("label-field")
    }
  >
    <input
      id="label-field"
      class="tag"
      aria-label="Label"
      placeholder="Type or scan a label"
      value={edit @typed}
      autocomplete="off"
      autocapitalize="characters"
      spellcheck="false"
      autofocus
    />
    <button class="primary">"Add"</button>
  </form>
  <div class="row">
    <strong role="status">"{saved.size.with_noun("label", "labels")} saved"</strong>
    <button
      class="end"
      disabled={not @unsaved.is_empty() or not @typed.is_blank()}
      on.click={@is_handing_in = true}
    >
      <Icon name={icons.clipboard_check}/>"Hand in"
    </button>
  </div>
  if saved.is_empty() and @unsaved.is_empty() {
    <p class="empty">
      "Work from one end of the shelf to the other. If it's empty, just hand it in."
    </p>
  }
  <ul class="list typed-labels">
    for entry in @unsaved.reversed() if not saved.has(entry.label) or entry.problem is not none {
      <UnsavedRow
        entry={entry}
        on.discard={forget(entry.id)}
        on.retry={
          forget(entry.id)
          enter(entry.label)
        }
      />
    }
    for label in saved.reversed() {
      <li class="saved">
        <div class="tag">{label}</div>
        <button
          class="ghost icon"
          aria-label="Remove {label}"
          on.click={await remove(inventory, shelf, label)}
        >
          <Icon name={icons.x}/>
        </button>
      </li>
    }
  </ul>
  if @is_handing_in {
    <HandInDialog
      inventory={inventory}
      shelf={shelf}
      saved={saved}
      on.close={@is_handing_in = false}
    />
  }
}

fn remove(inventory: Int, shelf: Str, label: Label) {
  await Server.counting.remove_label(inventory, shelf, label)
  toasts.show("Removed {label}.")
}

view UnsavedRow(entry: Unsaved, on.retry, on.discard) {
  <li class="unsaved">
    if entry.problem is some(problem) {
      <div role="alert">
        <span class="tag">{entry.label}</span><small class="danger">"Not saved. {problem}"</small>
      </div>
      <button class="small" aria-label="Try {entry.label} again" on.click={on.retry()}>
        "Try again"
      </button>
      <button class="small ghost" aria-label="Discard {entry.label}" on.click={on.discard()}>
        "Discard"
      </button>
    } else {
      <div class="tag muted">{entry.label}</div>
      <small class="muted">"Saving…"</small>
    }
  </li>
}
