// How the sections stand, in the form that every screen shows.
import extra/text_order
import server/backend { User }
import ../share/bands { Band, Serial, Status }
import ../share/findings { Finding, Subject }
import ./records { Change, Section, Verdict }
import ./state { State }
import ./vouching { Checkpoint }

pub data Standing {
  key id: Text,
  number: Text,
  title: Text,
  revision: Int,
  verdict_count: Int,
  parts: List<NamedPart>,
  is_mine: Bool,
  band: Band,
  checks: List<Check>,  // These are in the order that they reached the pumps.
}

pub data NamedPart { key id: Text, name: Text }

// One step in the design, and how a section stands against it.
pub data Check {
  key label: Text,
  subject: Subject,
  first_serial: Serial,
  summary: Text,
  status: Status,
  verdict: SignedVerdict?,
}

pub data SignedVerdict {
  subject: Subject,
  finding: Finding,
  note: Text,
  engineer: Text,
  at: Moment,
}

export query all(user: User, db: State) -> List<Standing> { listed(user, db, is_retired: false) }
export query retired(user: User, db: State) -> List<Standing> { listed(user, db, is_retired: true) }

// Gives the sections in the manual's order, where 4.9 comes before 4.10.
fn listed(user: User, db: State, is_retired: Bool) -> List<Standing> {
  changes = db.all_changes(user)
  var standings = db.all_sections(user)
    .filter(((_, section)) => section.is_retired == is_retired)
    .map(((id, section)) => work_out(user, db, changes, id, section))
  text_order.sort_by(edit standings, it => it.number)
  standings
}

pub fn of(user: User, db: State, id: Str) -> Standing {
  work_out(user, db, db.all_changes(user), id, db.section(user, id))
}

fn work_out(
  user: User,
  db: State,
  changes: [(Int, Change)],
  id: Str,
  section: Section,
) -> Standing {
  wording = db.revision(user, id, section.revision).wording
  verdicts = db.verdicts_on(user, id, section.revision)
  points = vouching.checkpoints(wording.part_ids, section.writer_ids, changes, verdicts)
    .sorted_by(point => (point.subject is not :original, point.first_serial))

  Standing {
    id,
    number: section.number,
    title: wording.title,
    revision: section.revision,
    verdict_count: verdicts.size,
    parts: wording.part_ids.map(part_id => NamedPart {
      id: part_id,
      name: db.part(user, part_id).name,
    }),
    is_mine: state.is_writer_of(user.id, section),
    band: vouching.band(wording.part_ids, section.writer_ids, changes, verdicts),
    checks: points.map(point => describe(user, db, point)),
  }
}

fn describe(user: User, db: State, point: Checkpoint) -> Check {
  Check {
    label: point.subject.label(),
    subject: point.subject,
    first_serial: point.first_serial,
    summary: summary_of(user, db, point.subject),
    status: point.status(),
    verdict: point.verdict.map(verdict => signed(user, db, verdict)),
  }
}

fn summary_of(user: User, db: State, subject: Subject) -> Text {
  :change(number) = subject else return "The parts as they were first built"
  change = db.change(user, number)
  summary = "{db.part(user, change.part_id).name}: {change.summary}"
  withdrawal = change.withdrawal else return summary
  "{summary} (withdrawn by {db.name_of(user, withdrawal.engineer_id)}, who wrote this section)"
}

pub fn signed(user: User, db: State, verdict: Verdict) -> SignedVerdict {
  Verdict { subject, finding, note, engineer_id, at } = verdict
  SignedVerdict { subject, finding, note, engineer: db.name_of(user, engineer_id), at }
}
