// What's waiting for each person.
import server/backend { User }
import ../share/checks { Check }
import ../share/opened { Version }
import ../share/standings { Standing, WordingStanding }
import ./standing
import ./state { State }

pub type Job = check | rewrite | await_check | lend_a_hand

pub data Pile { key job: Job, sections: List<Waiting> }

// A section, with only the wordings and the checks that put it in its pile.
pub data Waiting { key id: Text, number: Text, version: Version, wordings: List<WordingStanding> }

// Leaves out the piles that are empty.
export query piles(user: User, db: State) -> List<Pile> {
  (sections, duties) = (standing.all(user, db), state.duties(user))
  var found = List<Pile>()
  if duties.has(:vouch) { found.push(pile(:check, sections, is_mine: false)) }

  if duties.has(:write) {
    found.push(pile(:rewrite, sections, is_mine: true))
    found.push(pile(:await_check, sections, is_mine: true))
    found.push(pile(:lend_a_hand, sections, is_mine: false))
  }

  found.filter(it => not it.sections.is_empty())
}

// Counts the sections that are waiting for this person, and not for someone else.
export query count(user: User, db: State) -> Int {
  piles(user, db).filter(it => it.job is :check | :rewrite).sum(it => it.sections.size)
}

fn pile(job: Job, all: [Standing], is_mine: Bool) -> Pile {
  var sections = List<Waiting>()
  for section in all {
    if section.is_mine != is_mine { continue }
    var wordings = copy section.wordings
    for edit wording in wordings {
      for edit batch in wording.batches { batch.checks.retain(check => calls_for(check, job)) }
    }

    wordings.retain(wording => wording.batches.any(it => not it.checks.is_empty()))
    if wordings.is_empty() { continue }
    sections.push(Waiting {
      id: section.id,
      number: section.number,
      version: section.version(),
      wordings,
    })
  }

  Pile { job, sections }
}

fn calls_for(check: Check, job: Job) -> Bool {
  objection =
    check.objection else return check.status is :unchecked and job is :check | :await_check
  match job {
    :check => objection.is_revised_since or objection.is_change_withdrawn
    :await_check => objection.is_revised_since
    :rewrite | :lend_a_hand => not objection.is_revised_since
  }
}
