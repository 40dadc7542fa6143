// What's waiting for each person.
import server/backend { User }
import ../share/checks { Check }
import ../share/standings { Standing }
import ./standing
import ./state { State }

pub type Job = check | rewrite | await_check | lend_a_hand

// Each section has only the checks that put it in this pile.
pub data Pile { key job: Job, sections: List<Standing> }

// Leaves out the piles that are empty.
export query piles(user: User, db: State) -> List<Pile> {
  (sections, duties) = (standing.all(user, db), state.duties(user))
  var found = List<Pile>()
  if duties.has(:vouch) { found.push(pile(:check, sections, is_mine: false)) }

  if duties.has(:write) {
    found.push(pile(:rewrite, sections, is_mine: true))
    found.push(pile(:await_check, sections, is_mine: true))
    found.push(pile(:lend_a_hand, sections, is_mine: false))
  }

  found.filter(it => not it.sections.is_empty())
}

// Counts the sections that are waiting for this person, and not for someone else.
export query count(user: User, db: State) -> Int {
  piles(user, db).filter(it => it.job is :check | :rewrite).sum(it => it.sections.size)
}

fn pile(job: Job, all: [Standing], is_mine: Bool) -> Pile {
  var sections = all.filter(section => section.is_mine == is_mine)
  for edit section in sections {
    section.wordings[0].checks.retain(check => calls_for(check, job))
  }

  sections.retain(section => not section.wordings[0].checks.is_empty())
  Pile { job, sections }
}

fn calls_for(check: Check, job: Job) -> Bool {
  objection =
    check.objection else return check.status is :unchecked and job is :check | :await_check
  match job {
    :check => objection.is_revised_since or objection.is_change_withdrawn
    :await_check => objection.is_revised_since
    :rewrite | :lend_a_hand => not objection.is_revised_since
  }
}
