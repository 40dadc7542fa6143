// The log of design changes, and how far the manual has caught up with each.
import fields
import server/backend { User }
import ../share/bands { Serial, Status }
import ../share/checks { Objection }
import ../share/findings { change_code }
import ../share/opened { Version }
import ../share/pumps { Pumps }
import ./records { Change }
import ./standing
import ./state { State }

pub data LoggedChange {
  key number: Int,
  code: Text,
  part_id: Text,
  part: Text,
  first_serial: Serial,
  summary: Text,
  engineer: Text,
  at: Moment,
  progress: Progress,
  wordings: List<Involved>,
}

pub LoggedChange is fields.Fields

// A wording that has the change among its checks. `status` is for this change alone. The id and
// the version are its section's.
pub data Involved {
  id: Text,
  version: Version,
  pumps: Pumps,
  heading: Text,
  status: Status,
  objection: Objection?,
  is_mine: Bool,
}

pub type Progress = needs_rewrite | waiting | not_described | cleared | withdrawn

pub data ChangeDetails {
  change: LoggedChange,
  withdrawal: SignedWithdrawal?,
  withdrawal_refusal: Text?,
}

pub data SignedWithdrawal { reason: Text, engineer: Text, at: Moment }

// Gives the newest first.
export query list(user: User, db: State) -> List<LoggedChange> {
  involved = involved_by_change(user, db)
  db.all_changes(user)
    .reversed()
    .map(((number, change)) => describe(user, db, involved, number, change))
}

export query one(user: User, db: State, number: Int) -> ChangeDetails {
  change = db.change(user, number)
  ChangeDetails {
    change: describe(user, db, involved_by_change(user, db), number, change),
    withdrawal: change.withdrawal.map(it => SignedWithdrawal {
      reason: it.reason,
      engineer: db.name_of(user, it.engineer_id),
      at: it.at,
    }),
    withdrawal_refusal: state.duty_refusal(user, :vouch)
      else db.withdrawal_refusal(user.id, change),
  }
}

fn involved_by_change(user: User, db: State) -> Map<Int, List<Involved>> {
  var involved = Map<Int, List<Involved>>()
  for section in standing.all(user, db) {
    for wording in section.wordings {
      for check in wording.checks() {
        :change(number) = check.subject else continue
        involved.get_or_insert(number, []).push(Involved {
          id: section.id,
          version: section.version(),
          pumps: wording.pumps,
          heading: "{section.number} {wording.title}",
          status: check.status,
          objection: check.objection,
          is_mine: section.is_mine,
        })
      }
    }
  }

  involved
}

fn describe(
  user: User,
  db: State,
  involved: Map<Int, List<Involved>>,
  number: Int,
  change: Change,
) -> LoggedChange {
  wordings = involved.get(number) else []
  LoggedChange {
    number,
    code: change_code(number),
    part_id: change.part_id,
    part: db.label_of_part(user, change.part_id),
    first_serial: change.first_serial,
    summary: change.summary,
    engineer: db.name_of(user, change.engineer_id),
    at: change.at,
    progress: progress_of(change, wordings),
    wordings,
  }
}

fn progress_of(change: Change, wordings: [Involved]) -> Progress {
  if change.withdrawal is not none { return :withdrawn }
  if wordings.is_empty() { return :not_described }
  if wordings.any(it => it.status is :wrong) { return :needs_rewrite }
  if wordings.any(it => it.status is :unchecked) { :waiting } else { :cleared }
}
