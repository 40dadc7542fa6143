// The wordings that are waiting for whoever is signed in.
import icons { Icon }
import ../../share/checks { objections_first }
import ../../share/standings { WordingStanding }
import ../../src/to_do { Job, Waiting }
import ./check_views { CheckList }
import ./layout { Shell }
import ./wording_links { CheckInLink, ReviseLink }

const most_rows = 3

view ToDoScreen() at "/to-do" in Shell {
  live piles = await Server.to_do.piles()

  <title>"To do"</title>
  <h1>"To do"</h1>
  if @piles.is_empty() {
    <div class="empty"><Icon name={icons.circle_check}/><p>"Nothing is waiting for you."</p></div>
  }
  for pile in @piles {
    <section class="report job-{pile.job.name}">
      <h2>{heading_for(pile.job)}</h2>
      for section in pile.sections {
        for wording in section.wordings {
          <ToDoEntry section={section} wording={wording} job={pile.job}/>
        }
      }
    </section>
  }
}

table heading_for(job: Job) -> Str {
  :check       => "Sections to check"
  :rewrite     => "Your sections to rewrite"
  :await_check => "Your sections that are waiting for an engineer"
  :lend_a_hand => "Other writers' sections that need a rewrite"
}

view ToDoEntry(section: Waiting, wording: WordingStanding, job: Job) {
  pumps = wording.pumps
  checks = wording.checks()
  shown = objections_first(checks)[..min(most_rows, checks.size)]

  <div class="report-entry">
    <div class="two-lines">
      <a href="/sections/{section.id}">"{section.number} {wording.title}"</a>
      <span class="range">{pumps.label()}</span>
      <small>{wording.describe()}</small>
      match job {
        :check => <p>
          <CheckInLink
            class="button small"
            id={section.id}
            version={section.version}
            pumps={pumps}
            label="Check in on {section.number}"
          >
            "Check in"
          </CheckInLink>
        </p>
        :rewrite | :lend_a_hand => <p>
          <ReviseLink
            class="button small"
            id={section.id}
            version={section.version}
            pumps={pumps}
            label="Revise {section.number}"
          >
            "Revise"
          </ReviseLink>
        </p>
        :await_check => {}
      }
    </div>
    <div class="stack">
      <CheckList checks={shown}/>
      if checks.size > shown.size {
        <p class="muted more">"and {checks.size - shown.size} more"</p>
      }
    </div>
  </div>
}
