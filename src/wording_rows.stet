// The saved rows that a wording is judged by, and the checkpoints that they give each of its
// batches. The board and a check-in both go by these.
import server/backend { User }
import ../share/bands { Serial }
import ../share/findings { Subject }
import ../share/pumps { Pumps }
import ./records { Change, Section, Words }
import ./state { Span, State }
import ./vouching { Checkpoint }

// `id` is the section's, and `changes` has every change with its number.
pub data WordingRows {
  id: Str,
  section: read Section,
  span: Span,
  words: Words,
  changes: [(Int, Change)],
}

pub spec fn WordingRows.are_from(self, db: State) -> Bool {
  db.saved_section(@id) == @section
    and db.is_span(@id, @span)
    and db.saved_words(@id, @span.revision) == @words
    and db.saved_changes() == @changes
}

// Whether these are some of the wording's pumps, and have had the same verdicts.
pub spec fn WordingRows.has_batch(self, db: State, batch: Pumps) -> Bool {
  db.is_batch(@id, batch) and @span.pumps.has(batch.first) and @span.pumps.has(batch.last)
}

pub fn WordingRows.checkpoints(self, user: User, db: State, batch: Pumps) -> List<Checkpoint> {
  proved require @are_from(db) and @has_batch(db, batch)
  claim every point in result { db.has_to_clear(@id, point.subject, batch.last) }
  claim every serial: Serial {
    if batch.has(serial) { are_true_points(result, @id, db, serial) }
  }

  shown_verdicts = db.shown_verdicts(user, @id, @span.revision, batch.first)
  points = vouching.checkpoints(@section, @words.part_ids, @changes, batch, shown_verdicts)
  prove every serial: Serial {
    if batch.has(serial) { are_true_points(points, @id, db, serial) }
  } by {
    prove every revision: Int {
      db.shows(@id, revision, serial) == (revision == @span.revision)
    }

    prove every subject: Subject {
      db.objection_stands(@id, subject, serial) == vouching.is_objected_to(subject, shown_verdicts)
    }

    prove every subject: Subject {
      (db.status_against(@id, subject, serial) is :confirmed)
        == vouching.is_cleared(subject, shown_verdicts)
    }

    prove every subject: Subject {
      db.has_to_clear(@id, subject, serial)
        == (subject is :original or any entry in @changes {
          subject == :change(entry.0)
            and entry.1.first_serial <= serial
            and (vouching.bears_on(entry.1, @section, @words.part_ids)
              or vouching.is_objected_to(subject, shown_verdicts))
        })
    }
  }

  points
}

pub spec fn are_true_points(points: [Checkpoint], id: Text, db: State, serial: Serial) -> Bool {
  has_right_statuses = every point in points {
    point.status() == db.status_against(id, point.subject, serial)
  }

  has_right_statuses and every subject: Subject {
    db.has_to_clear(id, subject, serial)
      == any point in points { point.subject == subject and point.first_serial <= serial }
  }
}
