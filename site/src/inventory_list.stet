// A supervisor's first screen, with the open inventory or a form to start one, and the past ones.
import icons { Icon }
import locale
import router
import ../../src/history
import ../../src/inventories { Heading }
import ../../src/overview
import ../../src/records { Status }
import ./layout { Field }
import ./log_screen { LogEntries }
import ./totals { Totals }

pub view InventoryList() {
  live loaded = Server.inventories.list()

  <title>"Inventories"</title>
  <h1>"Inventories"</h1>

  all = @loaded else return

  if all.first_where(it => it.status is :open) is some(current) {
    <OpenInventory heading={current}/>
  } else {
    <div class="columns top-aligned"><StartForm/><HowItWorks/></div>
  }

  past = all.filter(it => it.status is not :open)

  if not past.is_empty() {
    <h2>"Past inventories"</h2>
    <ul class="list">
      for heading in past {
        <li>
          <div>
            <a href="/inventories/{heading.number}">{heading.title}</a>
            <small>{dates(heading)}</small>
          </div>
          <StatusBadge status={heading.status}/>
        </li>
      }
    </ul>
  }
}

view OpenInventory(heading: Heading) {
  live summary = Server.overview.of(heading.number)
  live log = Server.history.list(none)

  <article class="stack">
    <header class="row">
      <hgroup>
        <h2>{heading.title} " " <StatusBadge status={heading.status}/></h2>
        <p>{dates(heading)}</p>
      </hgroup>
      <a class="button primary end" href="/inventories/{heading.number}">
        "Go to the count"<Icon name={icons.arrow_right}/>
      </a>
    </header>
    if @summary is some(summary) { <Totals summary={summary}/> }
    if @log is some(log) {
      <h3>"Latest activity"</h3>
      <LogEntries entries={log.entries[..min(5, log.entries.size)]}/>
    }
  </article>
}

view StartForm() {
  <form
    class="card"
    on.submit={
      number = await Server.inventories.start(form)
      router.push("/inventories/{number}")
    }
  >
    <h2>"Start an inventory"</h2>
    <Field label="Title" name="title" placeholder="Spring inventory" autocomplete="off" required/>
    <p class="muted">
      "The register is locked until the inventory ends, so bring it up to date first."
    </p>
    <button class="primary">"Start counting"</button>
  </form>
}

view HowItWorks() {
  <ol class="steps">
    <li>"List the packages and their shelves in the " <a href="/register">"register"</a> "."</li>
    <li><a href="/people">"Invite"</a> " at least two counters. They never see the register."</li>
    <li>"Assign the shelves. Each counter types the labels that they find."</li>
    <li>"Review the discrepancies, and have a different counter recount those shelves."</li>
    <li>"Close the inventory, which fixes its report for good."</li>
  </ol>
}

pub view StatusBadge(status: Status) {
  match status {
    :open => <span class="badge primary">"Open"</span>
    :closed => <span class="badge success">"Closed"</span>
    :abandoned => <span class="badge">"Abandoned"</span>
  }
}

pub fn dates(heading: Heading) -> Text {
  started = "Started by {heading.started_by} on {locale.moment_date(heading.started_at)}"
  ending = heading.ending else return started
  verb = if heading.status is :closed { "Closed" } else { "Abandoned" }
  "{started} · {verb} by {ending.ended_by} on {locale.moment_date(ending.ended_at)}"
}
