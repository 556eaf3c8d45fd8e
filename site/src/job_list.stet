// A counter's first screen, with the shelves that they've been given.
import icons { Icon }
import ../../src/counting { Job }

pub view JobList() {
  live loaded = Server.counting.my_shelves()

  <title>"Your shelves"</title>

  jobs = @loaded else return
  to_do = jobs.filter(job => not job.is_handed_in)

  <div class="stack counter-column">
    <hgroup>
      <h1>"Your shelves"</h1>
      <p>"Type every label that you find, just as it's written."</p>
    </hgroup>
    if to_do.is_empty() {
      <p class="empty">
        "There's nothing for you to count. A shelf will appear here when it's assigned to you."
      </p>
    }
    for job in to_do { <JobLink job={job}/> }
    if to_do.size < jobs.size {
      <h2>"Handed in"</h2>
      <ul class="list">
        for job in jobs if job.is_handed_in {
          <li>
            <Icon name={icons.check} class="success"/>
            <div>{job.shelf}</div>
            <span class="muted">{job.label_count.with_noun("label", "labels")}</span>
          </li>
        }
      </ul>
    }
  </div>
}

view JobLink(job: Job) {
  <a class="card job" href="/count/{job.inventory}/{job.shelf}" aria-label="Count {job.shelf}">
    <h2>{job.shelf}</h2>
    <span class="muted end">
      if job.label_count == 0 { "Not started" } else { "{job.label_count} so far" }
    </span>
    <Icon name={icons.chevron_right}/>
  </a>
}
