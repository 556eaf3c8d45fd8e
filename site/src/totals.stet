// An inventory's totals, as figures and as one bar that the whole register is divided along.
import ../../share/categories { Category }
import ../../src/overview { Overview }
import ../../src/tally { Tally }

pub view Totals(summary: Overview) {
  live number = summary.heading.number
  live tally = summary.tally
  live counted = summary.shelves.count(shelf => shelf.turns.any(turn => turn.is_handed_in))

  <div class="card stack totals">
    <div class="figures">
      for category in Category.all if category is not :not_counted key category {
        <a
          class="figure is-{category.name}"
          href="/inventories/{@number}/results?filter=category:{category.name}"
        >
          <strong>{number_in(@tally, category).with_commas()}</strong>
          <span>{category.title}</span>
        </a>
      }
      <a class="figure is-unknown" href="/inventories/{@number}/unknown">
        <strong>{summary.unknown.with_commas()}</strong>
        <span>"Unknown labels"</span>
      </a>
    </div>
    <div class="bar" aria-hidden="true">
      for category in Category.all if number_in(@tally, category) > 0 key category {
        <span class="is-{category.name}" style.flex-grow="{number_in(@tally, category)}"></span>
      }
    </div>
    <small class="muted">
      "{@counted} of {summary.shelves.size.with_noun("shelf", "shelves")} counted"
      " · {summary.registered.with_noun("package", "packages")} registered"
      if @tally.not_counted > 0 { " · {@tally.not_counted.with_commas()} not counted yet" }
    </small>
  </div>
}

pub fn number_in(tally: Tally, category: Category) -> Int {
  match category {
    :found => tally.found
    :misplaced => tally.misplaced
    :possibly_mistyped => tally.possibly_mistyped
    :missing => tally.missing
    :not_counted => tally.not_counted
  }
}
