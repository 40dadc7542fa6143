// The sections that are waiting for whoever is signed in.
import icons { Icon }
import ../../share/checks { objections_first }
import ../../share/standings { Standing }
import ../../src/to_do { Job }
import ./check_views { CheckList }
import ./layout { Shell }

const most_rows = 3

view ToDoScreen() at "/to-do" in Shell {
  live piles = await Server.to_do.piles()

  <title>"To do"</title>
  <h1>"To do"</h1>
  if @piles.is_empty() {
    <div class="empty"><Icon name={icons.circle_check}/><p>"Nothing is waiting for you."</p></div>
  }
  for pile in @piles {
    <section class="report job-{pile.job.name}">
      <h2>{heading_for(pile.job)}</h2>
      for section in pile.sections { <ToDoEntry section={section} job={pile.job}/> }
    </section>
  }
}

table heading_for(job: Job) -> Str {
  :check       => "Sections to check"
  :rewrite     => "Your sections to rewrite"
  :await_check => "Your sections that are waiting for an engineer"
  :lend_a_hand => "Other writers' sections that need a rewrite"
}

view ToDoEntry(section: Standing, job: Job) {
  shown =
    objections_first(section.wordings[0].checks)[..min(most_rows, section.wordings[0].checks.size)]

  <div class="report-entry">
    <div class="two-lines">
      <a href="/sections/{section.id}">{section.heading()}</a>
      <small>{section.describe()}</small>
      match job {
        :check => <p>
          <a
            class="button small"
            aria-label="Check in on {section.number}"
            href="/sections/{section.id}/check?revision={section.revision}"
          >
            "Check in"
          </a>
        </p>
        :rewrite | :lend_a_hand => <p>
          <a
            class="button small"
            aria-label="Revise {section.number}"
            href="/sections/{section.id}/revise"
          >
            "Revise"
          </a>
        </p>
        :await_check => {}
      }
    </div>
    <div class="stack">
      <CheckList checks={shown}/>
      if section.wordings[0].checks.size > shown.size {
        <p class="muted more">"and {section.wordings[0].checks.size - shown.size} more"</p>
      }
    </div>
  </div>
}
