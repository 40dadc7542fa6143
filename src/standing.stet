// Works out how the sections stand.
import unicode
import extra/text_order
import server/backend { User }
import ../share/bands { Serial }
import ../share/checks { Check, Objection, SignedVerdict, doubts_for }
import ../share/findings { Subject }
import ../share/pumps { Pumps, are_shared_out }
import ../share/standings { Batch, NamedPart, Standing, WordingStanding }
import ./numbers { number_key }
import ./records { Change, Event, Section, Verdict }
import ./state { Span, State }
import ./vouching { Checkpoint }
import ./wording_rows { WordingRows, are_true_points }

// The section's wordings share out the pumps, and each says just what the saved rows do.
pub spec fn is_true_to(standing: Standing, db: State) -> Bool {
  wordings = standing.wordings
  has_every_pump = every serial: Serial {
    any wording in wordings { wording.pumps.has(serial) }
  }

  has_none_twice = every i in 0..wordings.size {
    every j in 0..i { wordings[j].pumps.last < wordings[i].pumps.first }
  }

  has_every_pump
    and has_none_twice
    and db.latest_revision(standing.id) == standing.revision
    and every wording in wordings { is_true_of(wording, standing.id, db) }
}

// It has the right pumps and title, and its batches share those pumps out.
pub spec fn is_true_of(wording: WordingStanding, id: Text, db: State) -> Bool {
  db.is_span(id, Span { revision: wording.revision, pumps: wording.pumps })
    and db.saved_words(id, wording.revision)?.title == wording.title
    and are_shared_out(wording.pumps, wording.batches.map(it => it.pumps))
    and every batch in wording.batches { is_true_batch(batch, id, db) }
}

// It has the right band and checks for each of its pumps.
pub spec fn is_true_batch(batch: Batch, id: Text, db: State) -> Bool {
  every serial: Serial {
    if batch.pumps.has(serial) {
      batch.band.at(serial) == db.status_for(id, serial)
        and are_true_checks(batch.checks, id, db, serial)
    }
  }
}

pub spec fn are_true_checks(checks: [Check], id: Text, db: State, serial: Serial) -> Bool {
  has_right_statuses = every check in checks {
    check.status == db.status_against(id, check.subject, serial)
  }

  has_right_statuses and every subject: Subject {
    db.has_to_clear(id, subject, serial)
      == any check in checks { check.subject == subject and check.first_serial <= serial }
  }
}

export query all(user: User, db: State) -> List<Standing> {
  claim if succeeds {
    every standing in result { is_true_to(standing, db) }
  }

  // Each section that isn't retired is on the board, once.
  claim if succeeds {
    is_permutation(result.map(it => it.id), db.section_ids(is_retired: false))
  }

  listed(user, db, is_retired: false)
}

export query retired(user: User, db: State) -> List<Standing> { listed(user, db, is_retired: true) }

// `retired` has those that are wrong for the pump, since printed manuals may still have them.
pub data Report { sections: List<Standing>, retired: List<Standing> }

// This is one query, so that a section that's being retired or restored can't fall between two.
export query report(user: User, db: State, serial: Serial) -> Report {
  claim if succeeds {
    every standing in result.sections { is_true_to(standing, db) }
      and is_permutation(result.sections.map(it => it.id), db.section_ids(is_retired: false))
  }

  claim if succeeds {
    every standing in result.retired { is_true_to(standing, db) }
  }

  // Retiring a section never takes its warning off a report.
  claim if succeeds {
    every id: Text {
      (any standing in result.retired { standing.id == id })
        == (db.section_ids(is_retired: true).has(id) and db.status_for(id, serial) is :wrong)
    }
  }

  // These come first, so that those which aren't wrong are freed before the rest are worked out.
  warnings = wrong_for(user, db, serial)
  Report { sections: listed(user, db, is_retired: false), retired: warnings }
}

// Gives the retired sections that are wrong for this pump.
fn wrong_for(user: User, db: State, serial: Serial) -> List<Standing> {
  claim if succeeds {
    every standing in result { is_true_to(standing, db) }
  }

  claim if succeeds {
    every id: Text {
      (any standing in result { standing.id == id })
        == (db.section_ids(is_retired: true).has(id) and db.status_for(id, serial) is :wrong)
    }
  }

  standings = listed(user, db, is_retired: true)
  prove every standing in standings {
    standing.status(serial) == db.status_for(standing.id, serial)
  } by {
    reasons_fit_the_band(standing, db, serial)
  }

  standings.filter(it => it.status(serial) is :wrong)
}

// Gives the sections in the manual's order, where 4.9 comes before 4.10.
fn listed(user: User, db: State, is_retired: Bool) -> List<Standing> {
  claim if succeeds {
    every standing in result { is_true_to(standing, db) }
  }

  claim if succeeds {
    is_permutation(result.map(it => it.id), db.section_ids(is_retired))
  }

  changes = db.all_changes(user)
  var standings = db.all_sections(user)
    .filter(((_, section)) => section.is_retired == is_retired)
    .map(((id, section)) => work_out(user, db, changes, id, section))
  prove standings.map(it => it.id) == db.section_ids(is_retired)
  standings.sort_by(it => text_order.sort_key(it.number))
  standings
}

pub fn of(user: User, db: State, id: Str) -> Standing {
  claim if succeeds { result.id == id and is_true_to(result, db) }

  work_out(user, db, db.all_changes(user), id, db.section(user, id))
}

fn work_out(
  user: User,
  db: State,
  changes: [(Int, Change)],
  id: Str,
  section: Section,
) -> Standing {
  proved require db.saved_section(id) == section and changes == db.saved_changes()
  claim if succeeds { result.id == id and is_true_to(result, db) }

  edges = db.edges(id)
  Standing {
    id,
    number: section.number,
    former_numbers: former_numbers(section, db.events_of(user, id)),
    revision: section.revision,
    verdict_count: db.verdict_count(user, id),
    moves: db.moves_of(id),
    is_mine: state.is_writer_of(user.id, section),
    wordings: db.spans(user, id)
      .map(span => work_out_wording(user, db, changes, id, section, span, edges)),
  }
}

fn work_out_wording(
  user: User,
  db: State,
  changes: [(Int, Change)],
  id: Str,
  section: Section,
  span: Span,
  edges: Set<Int>,
) -> WordingStanding {
  proved require db.saved_section(id) == section and changes == db.saved_changes()
  proved require db.is_span(id, span) and db.has_edges_in(id, edges)
  claim if succeeds { result.pumps == span.pumps and is_true_of(result, id, db) }

  rows = WordingRows {
    id,
    section,
    span,
    words: db.revision(user, id, span.revision).words,
    changes,
  }

  WordingStanding {
    revision: span.revision,
    pumps: span.pumps,
    title: rows.words.title,
    parts: rows.words.part_ids.map(part_id => NamedPart {
      id: part_id,
      label: db.label_of_part(user, part_id),
    }),
    batches: db.batches(id, span.pumps, edges).map(pumps => work_out_batch(user, db, rows, pumps)),
  }
}

fn work_out_batch(user: User, db: State, rows: WordingRows, pumps: Pumps) -> Batch {
  proved require rows.are_from(db) and rows.has_batch(db, pumps)
  claim if succeeds { result.pumps == pumps and is_true_batch(result, rows.id, db) }

  var points = rows.checkpoints(user, db, pumps)
  points.sort_by(point => (point.subject is not :original, point.first_serial))
  band = vouching.band(points)

  // The points and the band say what the saved rows do, for each of the pumps.
  prove every serial: Serial {
    if pumps.has(serial) {
      band.at(serial) == db.status_for(rows.id, serial)
        and are_true_points(points, rows.id, db, serial)
    }
  } by {
    prove are_true_points(points, rows.id, db, serial)
    prove (band.at(serial) is :wrong) == (db.status_for(rows.id, serial) is :wrong)
  }

  described = points.map(point => describe(user, db, rows, point))

  // Describing them changes none of that.
  prove described.size == points.size
  prove every i in 0..points.size {
    described[i].subject == points[i].subject
      and described[i].first_serial == points[i].first_serial
      and described[i].status == points[i].status()
  }

  prove every serial: Serial {
    if pumps.has(serial) { are_true_checks(described, rows.id, db, serial) }
  } by {
    prove are_true_points(points, rows.id, db, serial)
  }

  Batch { pumps, band, checks: described }
}

// A printed manual may have any of these. They're told apart as sections' numbers are.
fn former_numbers(section: Section, events: [Event]) -> List<Text> {
  var numbers = List<Text>(), seen = Set.of([number_key(section.number)])
  for event in events {
    :renumbered(from, _) = event.deed else continue
    if seen.add(number_key(from)) { numbers.push(unicode.trim(from)) }
  }

  numbers
}

fn describe(user: User, db: State, rows: WordingRows, point: Checkpoint) -> Check {
  claim if succeeds {
    result.subject == point.subject
      and result.first_serial == point.first_serial
      and result.status == point.status()
  }

  Check {
    label: point.subject.label(),
    subject: point.subject,
    first_serial: point.first_serial,
    summary: summary_of(user, db, rows.section, point.subject),
    status: point.status(),
    verdict: point.shown.map(it => signed(user, db, it.verdict)),
    objection: objection_at(user, db, rows, point),
  }
}

fn objection_at(user: User, db: State, rows: WordingRows, point: Checkpoint) -> Objection? {
  shown = try point.shown
  if shown.verdict.finding is :still_right { return none }
  change = if point.subject is :change(number) { db.change(user, number) } else { none }
  Objection {
    is_revised_since: shown.revision != rows.span.revision,
    is_change_withdrawn: change is some(it) and it.withdrawal is not none,
    is_change_dropped: change is some(it)
      and not vouching.counts(it, rows.section, rows.words.part_ids),
  }
}

fn summary_of(user: User, db: State, section: Section, subject: Subject) -> Text {
  :change(number) = subject else return "The parts as they were first built"
  change = db.change(user, number)
  summary = "{db.label_of_part(user, change.part_id)}: {change.summary}"
  withdrawal = change.withdrawal else return summary
  if not state.is_writer_of(withdrawal.engineer_id, section) { return summary }
  "{summary} (withdrawn by {db.name_of(user, withdrawal.engineer_id)}, who wrote this section)"
}

pub fn signed(user: User, db: State, verdict: Verdict) -> SignedVerdict {
  Verdict { subject, finding, note, engineer_id, at, pumps: _ } = verdict
  SignedVerdict { subject, finding, note, engineer: db.name_of(user, engineer_id), at }
}

// A report groups the sections by their bands, and explains them by their checks. The two agree.
pub proof fn reasons_fit_the_band(standing: Standing, db: State, serial: Serial) {
  require is_true_to(standing, db)

  spec doubts = doubts_for(serial, standing.batch_for(serial).checks)
  claim standing.status(serial) == db.status_for(standing.id, serial)
  claim doubts.is_empty() == (standing.status(serial) is :confirmed)
  claim doubts.any(it => it.status is :wrong) == (standing.status(serial) is :wrong)

  // It blames just those steps that are built into this pump, and haven't been cleared.
  claim every subject: Subject {
    doubts.any(it => it.subject == subject)
      == (db.has_to_clear(standing.id, subject, serial)
        and db.status_against(standing.id, subject, serial) is not :confirmed)
  }

  prove is_true_of(standing.wording_for(serial), standing.id, db)
  prove is_true_batch(standing.batch_for(serial), standing.id, db)
  prove are_true_checks(standing.batch_for(serial).checks, standing.id, db, serial)
}
