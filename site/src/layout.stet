// What the screens share.
import avatar { Avatar }
import icons { Icon }
import router
import widgets/dialog
import widgets/toasts
import widgets/tooltips
import ../../src/account
import ./sign_in { SignInAgain }

// Goes around every screen.
pub view Layout(children: view()) {
  <title>"Evidence Count"</title>
  if Server.session_ended { <SignInAgain/> }

  // An invisible screen keeps its typing and its scroll position. Supervisors and counters may
  // share a device, so nothing that's typed is stored on it.
  <div class.signed-out={Server.session_ended} data-never-store="">children()</div>
  <dialog.ConfirmDialog/>
  <toasts.ToastList class="screen-only"/>
  <tooltips.Tooltips/>

  // The last title wins, and the screen's may be private.
  if Server.session_ended { <title>"Sign in again"</title> }
}

// Goes around the screens that need no account.
pub view Doorway(children: view()) in Layout { <main class="flow narrow doorway">children()</main> }

// Goes around the screens that need an account.
pub view Shell(children: view()) in Layout {
  live me = await Server.account.me()
  live section = router.segments().first() else ""

  task live { await Server.follow_changes() }

  <div class="shell">
    <header>
      <a class="brand" href="/"><Icon name={icons.scale}/>"Evidence Count"</a>
      if @me.role is not :counter {
        <nav aria-label="Main">
          <a href="/" aria-current={if @section is "" | "inventories" { "page" }}>
            <Icon name={icons.clipboard_check}/>"Inventories"
          </a>
          <a href="/register" aria-current={if @section == "register" { "page" }}>
            <Icon name={icons.book_lock}/>"Register"
          </a>
          <a href="/shelves" aria-current={if @section == "shelves" { "page" }}>
            <Icon name={icons.rows_3}/>"Shelves"
          </a>
          <a href="/log" aria-current={if @section == "log" { "page" }}>
            <Icon name={icons.scroll_text}/>"Log"
          </a>
          <a href="/people" aria-current={if @section == "people" { "page" }}>
            <Icon name={icons.users}/>"People"
          </a>
        </nav>
      }
      <div class="row end screen-only">
        <a class="me" href="/account" aria-label="Your account">
          <Avatar name={@me.name}/>
          <span class="wide-only">{@me.name}</span>
        </a>
        <button class="ghost" on.click={Server.sign_out("/")}>"Sign out"</button>
      </div>
    </header>
    <main class="flow">children()</main>
  </div>
}

// An input and its label. If what's typed is refused, Stet puts the reason after the label, inside
// the div.
pub view Field(label: Str, ...input) {<div><label>{label} <input .../></label></div>}

pub view LockedNotice() {
  <p class="alert">
    <Icon name={icons.lock}/>"The register is locked until the open inventory has ended."
  </p>
}
