// How the sections stand, in the form that every screen shows.
import unicode
import extra/text_order
import server/backend { User }
import ../share/bands { Band, Serial, Status }
import ../share/checks { Check, Objection, SignedVerdict, doubts_for }
import ../share/findings { Finding, Subject }
import ./records { Change, Event, Section, Verdict }
import ./state { State }
import ./vouching { Checkpoint }

pub data Standing {
  key id: Text,
  number: Text,
  former_numbers: List<Text>,
  title: Text,
  revision: Int,
  verdict_count: Int,
  parts: List<NamedPart>,
  is_mine: Bool,
  band: Band,
  checks: List<Check>,  // These are in the order that they reached the pumps.
}

pub data NamedPart { key id: Text, label: Text }

// The band, and the checks that are listed beside it, say just what the saved rows do.
pub spec fn Standing.is_true_to(self, db: State) -> Bool {
  has_right_band = every serial: Serial { @band.at(serial) == db.status_for(@id, serial) }
  has_right_statuses = every check in @checks {
    check.status == db.status_against(@id, check.subject)
  }

  has_right_checks = every serial: Serial {
    every subject: Subject {
      db.has_to_clear(@id, subject, serial)
        == any check in @checks { check.subject == subject and check.first_serial <= serial }
    }
  }

  has_right_band
    and has_right_statuses
    and has_right_checks
    and db.latest_revision(@id) == @revision
}

export query all(user: User, db: State) -> List<Standing> {
  claim if succeeds {
    every standing in result { standing.is_true_to(db) }
  }

  // Each section that isn't retired is on the board, once.
  claim if succeeds {
    is_permutation(result.map(it => it.id), db.section_ids(is_retired: false))
  }

  listed(user, db, is_retired: false)
}

export query retired(user: User, db: State) -> List<Standing> { listed(user, db, is_retired: true) }

// `retired` has those that are wrong for the pump, since printed manuals may still have them.
pub data Report { sections: List<Standing>, retired: List<Standing> }

// This is one query, so that a section that's being retired or restored can't fall between two.
export query report(user: User, db: State, serial: Serial) -> Report {
  claim if succeeds {
    every standing in result.sections { standing.is_true_to(db) }
      and is_permutation(result.sections.map(it => it.id), db.section_ids(is_retired: false))
  }

  claim if succeeds {
    every standing in result.retired { standing.is_true_to(db) }
  }

  // Retiring a section never takes its warning off a report.
  claim if succeeds {
    every id: Text {
      (any standing in result.retired { standing.id == id })
        == (db.section_ids(is_retired: true).has(id) and db.status_for(id, serial) is :wrong)
    }
  }

  // These come first, so that those which aren't wrong are freed before the rest are worked out.
  warnings = listed(user, db, is_retired: true).filter(it => it.band.at(serial) is :wrong)
  Report { sections: listed(user, db, is_retired: false), retired: warnings }
}

// Gives the sections in the manual's order, where 4.9 comes before 4.10.
fn listed(user: User, db: State, is_retired: Bool) -> List<Standing> {
  claim if succeeds {
    every standing in result { standing.is_true_to(db) }
  }

  claim if succeeds {
    is_permutation(result.map(it => it.id), db.section_ids(is_retired))
  }

  changes = db.all_changes(user)
  var standings = db.all_sections(user)
    .filter(((_, section)) => section.is_retired == is_retired)
    .map(((id, section)) => work_out(user, db, changes, id, section))
  prove standings.map(it => it.id) == db.section_ids(is_retired)
  standings.sort_by(it => text_order.sort_key(it.number))
  standings
}

pub fn of(user: User, db: State, id: Str) -> Standing {
  claim if succeeds { result.id == id and result.is_true_to(db) }

  work_out(user, db, db.all_changes(user), id, db.section(user, id))
}

fn work_out(
  user: User,
  db: State,
  changes: [(Int, Change)],
  id: Str,
  section: Section,
) -> Standing {
  proved require db.saved_section(id) == section and changes == db.saved_changes()
  claim if succeeds { result.id == id and result.is_true_to(db) }

  wording = db.revision(user, id, section.revision).wording
  last_words = db.last_words(user, id)
  points = vouching.checkpoints(section, wording.part_ids, changes, last_words)
    .sorted_by(point => (point.subject is not :original, point.first_serial))

  // The points say what the saved rows do.
  prove every point in points { point.status() == db.status_against(id, point.subject) }
  prove every serial: Serial {
    every subject: Subject {
      db.has_to_clear(id, subject, serial)
        == any point in points { point.subject == subject and point.first_serial <= serial }
    }
  }

  described = points.map(point => describe(user, db, section, wording.part_ids, point))

  // Describing them changes none of that.
  prove described.size == points.size
  prove every i in 0..points.size {
    described[i].subject == points[i].subject
      and described[i].first_serial == points[i].first_serial
      and described[i].status == points[i].status()
  }

  Standing {
    id,
    number: section.number,
    former_numbers: former_numbers(section, db.events_of(user, id)),
    title: wording.title,
    revision: section.revision,
    verdict_count: db.verdict_count(user, id, section.revision),
    parts: wording.part_ids.map(part_id => NamedPart {
      id: part_id,
      label: db.label_of_part(user, part_id),
    }),
    is_mine: state.is_writer_of(user.id, section),
    band: vouching.band(section, wording.part_ids, changes, last_words),
    checks: described,
  }
}

// A printed manual may have any of these. They're told apart as sections' numbers are.
fn former_numbers(section: Section, events: [Event]) -> List<Text> {
  var numbers = List<Text>(), seen = Set.of([unicode.name_key(section.number)])
  for event in events {
    :renumbered(from, _) = event.deed else continue
    if seen.add(unicode.name_key(from)) { numbers.push(unicode.trim(from)) }
  }

  numbers
}

fn describe(user: User, db: State, section: Section, part_ids: [Text], point: Checkpoint) -> Check {
  claim if succeeds {
    result.subject == point.subject
      and result.first_serial == point.first_serial
      and result.status == point.status()
  }

  Check {
    label: point.subject.label(),
    subject: point.subject,
    first_serial: point.first_serial,
    summary: summary_of(user, db, section, point.subject),
    status: point.status(),
    verdict: point.last_word.map(it => signed(user, db, it.verdict)),
    objection: objection_at(user, db, section, part_ids, point),
  }
}

fn objection_at(
  user: User,
  db: State,
  section: Section,
  part_ids: [Text],
  point: Checkpoint,
) -> Objection? {
  last = try point.last_word
  if last.verdict.finding is :still_right { return none }
  change = if point.subject is :change(number) { db.change(user, number) } else { none }
  Objection {
    is_revised_since: last.revision != section.revision,
    is_change_withdrawn: change is some(it) and it.withdrawal is not none,
    is_change_dropped: change is some(it) and not vouching.counts(it, section, part_ids),
  }
}

fn summary_of(user: User, db: State, section: Section, subject: Subject) -> Text {
  :change(number) = subject else return "The parts as they were first built"
  change = db.change(user, number)
  summary = "{db.label_of_part(user, change.part_id)}: {change.summary}"
  withdrawal = change.withdrawal else return summary
  if not state.is_writer_of(withdrawal.engineer_id, section) { return summary }
  "{summary} (withdrawn by {db.name_of(user, withdrawal.engineer_id)}, who wrote this section)"
}

pub fn signed(user: User, db: State, verdict: Verdict) -> SignedVerdict {
  Verdict { subject, finding, note, engineer_id, at } = verdict
  SignedVerdict { subject, finding, note, engineer: db.name_of(user, engineer_id), at }
}

// A report groups the sections by their bands, and explains them by their checks. The two agree.
pub proof fn reasons_fit_the_band(standing: Standing, db: State, serial: Serial) {
  require standing.is_true_to(db)

  spec doubts = doubts_for(serial, standing.checks)
  claim doubts.is_empty() == (standing.band.at(serial) is :confirmed)
  claim doubts.any(it => it.status is :wrong) == (standing.band.at(serial) is :wrong)

  // It blames just those steps that are built into this pump, and haven't been cleared.
  claim every subject: Subject {
    doubts.any(it => it.subject == subject)
      == (db.has_to_clear(standing.id, subject, serial)
        and db.status_against(standing.id, subject) is not :confirmed)
  }
}
