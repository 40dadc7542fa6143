// All that's known about one section: how it stands, each revision with its verdicts, and what
// else its writers have done to it.
import server/backend { User }
import ../share/bands { Serial }
import ../share/checks { SignedVerdict }
import ../share/pumps { Pumps }
import ../share/standings { Standing }
import ./records { Deed, Event, Revision }
import ./standing
import ./state { State }

// `revisions` and `events` have the oldest first. `verdict_refusal` says why the user can't check
// in, if they can't.
pub data SectionHistory {
  standing: Standing,
  is_retired: Bool,
  writers: List<Text>,
  revisions: List<SignedRevision>,
  events: List<SignedEvent>,
  verdict_refusal: Text?,
}

// `first_serial` is the one that it was written for, and `begins_at` is its wording's now.
pub data SignedRevision {
  key number: Int,
  first_serial: Serial,
  begins_at: Serial,
  written_from: Int?,
  title: Text,
  part_labels: List<Text>,
  text: Text,
  note: Text,
  writer: Text,
  at: Moment,
  verdicts: List<PastVerdict>,
}

pub data PastVerdict { verdict: SignedVerdict, pumps: Pumps }

// It came after `revision`, and before the next.
pub data SignedEvent { deed: Deed, revision: Int, writer: Text, at: Moment }

export query of_section(user: User, db: State, id: Text) -> SectionHistory {
  claim if succeeds {
    result.standing.id == id and standing.is_true_to(result.standing, db)
  }

  section = db.section(user, id)
  events = db.events_of(user, id)
  SectionHistory {
    standing: standing.of(user, db, id),
    is_retired: section.is_retired,
    writers: section.writer_ids.map(writer_id => db.name_of(user, writer_id)),
    revisions: signed_revisions(user, db, id, section.revision, events),
    events: events.map(event => signed_event(user, db, event)),
    verdict_refusal: state.duty_refusal(user, :vouch) else state.verdict_refusal(user.id, section),
  }
}

fn signed_revisions(
  user: User,
  db: State,
  id: Str,
  latest: Int,
  events: [Event],
) -> List<SignedRevision> {
  var signed = List<SignedRevision>()
  for number in 1..=latest {
    Revision { words, note, writer_id, at, first_serial } = db.revision(user, id, number)
    signed.push(SignedRevision {
      number,
      first_serial,
      begins_at: first_serial,
      written_from: last_shown(signed, first_serial),
      title: words.title,
      part_labels: words.part_ids.map(part_id => db.label_of_part(user, part_id)),
      text: words.text,
      note,
      writer: db.name_of(user, writer_id),
      at,
      verdicts: db.verdicts_on(user, id, number)
        .map(it => PastVerdict { verdict: standing.signed(user, db, it), pumps: it.pumps }),
    })

    for event in events {
      if event.revision == number and event.deed is :moved(from, to, _) {
        for edit it in signed {
          if it.begins_at == from { it.begins_at = to }
        }
      }
    }
  }

  signed
}

// Gives the revision that a pump had once these were written.
fn last_shown(revisions: [SignedRevision], serial: Serial) -> Int? {
  revisions
    .filter_map(it => if it.begins_at <= serial { some((it.begins_at, it.number)) } else { none })
    .max()?.1
}

fn signed_event(user: User, db: State, event: Event) -> SignedEvent {
  Event { deed, revision, writer_id, at, handover: _ } = event
  SignedEvent { deed, revision, writer: db.name_of(user, writer_id), at }
}
