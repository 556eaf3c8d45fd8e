// The dialog in which a counter vouches for their sheet.
import calls
import router
import widgets/dialog
import widgets/toasts
import ../../share/labels { Label }
import ../../src/counting

pub view HandInDialog(inventory: Int, shelf: Str, saved: List<Label>, on.close) {
  live decision = calls.deciding_on(saved)

  <dialog.Dialog aria-label="Hand in the shelf" on.close={on.close()}>
    <h2>"Hand in {shelf}?"</h2>
    <form
      on.submit={
        await Server.counting.hand_in(inventory, shelf, @decision.seen, form)
        toasts.show("{shelf} is handed in.", kind: :success)
        router.push("/")
      }
    >
      <p>
        if saved.is_empty() {
          "You're reporting that this shelf is empty."
        } else {
          "You're reporting {saved.size.with_noun("package", "packages")} on this shelf."
        }
        " You can't see or change the list afterward."
      </p>
      <label>
        "Remarks for the supervisor"
        <textarea
          name="remarks"
          placeholder="Such as a broken seal, or a label that you couldn't read"
        ></textarea>
      </label>
      <footer>
        <button type="button" on.click={on.close()}>"Keep counting"</button>
        <button class="primary">"Hand it in"</button>
      </footer>
    </form>
  </dialog.Dialog>
}
