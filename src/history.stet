// All that's known about one section: how it stands, each revision with its verdicts, and what
// else its writers have done to it.
import server/backend { User }
import ../share/checks { SignedVerdict }
import ../share/standings { Standing }
import ./records { Deed, Event, Revision }
import ./standing
import ./state { State }

// `revisions` and `events` have the oldest first. `verdict_refusal` says why the user can't check
// in, if they can't.
pub data SectionHistory {
  standing: Standing,
  is_retired: Bool,
  writers: List<Text>,
  revisions: List<SignedRevision>,
  events: List<SignedEvent>,
  verdict_refusal: Text?,
}

pub data SignedRevision {
  key number: Int,
  title: Text,
  part_labels: List<Text>,
  text: Text,
  note: Text,
  writer: Text,
  at: Moment,
  verdicts: List<SignedVerdict>,
}

// It came after `revision`, and before the next.
pub data SignedEvent { deed: Deed, revision: Int, writer: Text, at: Moment }

export query of_section(user: User, db: State, id: Text) -> SectionHistory {
  claim if succeeds {
    result.standing.id == id and standing.is_true_to(result.standing, db)
  }

  section = db.section(user, id)
  SectionHistory {
    standing: standing.of(user, db, id),
    is_retired: section.is_retired,
    writers: section.writer_ids.map(writer_id => db.name_of(user, writer_id)),
    revisions: List.filled_by(section.revision, index => signed_revision(user, db, id, index + 1)),
    events: db.events_of(user, id).map(event => signed_event(user, db, event)),
    verdict_refusal: state.duty_refusal(user, :vouch) else state.verdict_refusal(user.id, section),
  }
}

fn signed_revision(user: User, db: State, id: Str, number: Int) -> SignedRevision {
  Revision { wording, note, writer_id, at, first_serial: _ } = db.revision(user, id, number)
  SignedRevision {
    number,
    title: wording.title,
    part_labels: wording.part_ids.map(part_id => db.label_of_part(user, part_id)),
    text: wording.text,
    note,
    writer: db.name_of(user, writer_id),
    at,
    verdicts: db.verdicts_on(user, id, number).map(verdict => standing.signed(user, db, verdict)),
  }
}

fn signed_event(user: User, db: State, event: Event) -> SignedEvent {
  Event { deed, revision, writer_id, at } = event
  SignedEvent { deed, revision, writer: db.name_of(user, writer_id), at }
}
