// The room's shelves, for a supervisor.
import ../../src/inventories
import ../../src/shelves { Shelf }
import ./layout { LockedNotice, Shell }

view ShelvesScreen() at "/shelves" in Shell {
  live all_shelves = await Server.shelves.list()
  live is_locked = await Server.inventories.is_one_open()

  <title>"Shelves"</title>
  <header>
    <hgroup>
      <h1>"Shelves"</h1>
      <p>"List the empty ones too, since a misplaced package can be anywhere."</p>
    </hgroup>
  </header>
  if @is_locked { <LockedNotice/> } else { <NewShelfForm/> }
  if @all_shelves.is_empty() { <p class="empty">"There are no shelves yet."</p> }
  <ul class="list shelf-list">
    for shelf in @all_shelves { <ShelfRow shelf={shelf} is_locked={@is_locked}/> }
  </ul>
}

view ShelfRow(shelf: Shelf, is_locked: Bool) {
  <li>
    <div>
      <strong>{shelf.name}</strong>
      <small>{shelf.package_count.with_noun("package", "packages")}</small>
    </div>
    if shelf.package_count == 0 and not is_locked {
      <button
        class="ghost small"
        aria-label="Remove {shelf.name}"
        on.click={await Server.shelves.remove(shelf.name)}
      >
        "Remove"
      </button>
    }
  </li>
}

view NewShelfForm() {
  <form
    class="row short-form"
    on.submit={
      await Server.shelves.add(form)
      form.reset()
    }
  >
    <div>
      <input name="name" aria-label="New shelf" placeholder="Such as A-1 or Vault" required/>
    </div>
    <button class="primary">"Add shelf"</button>
  </form>
}
