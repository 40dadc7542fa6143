// Builds a move's handover, which has the objections that the moved pumps get from the wording that
// they join. standing_verdicts.stet reads it back.
part of state

// Gives the objections that `pumps` get by joining the wording that has the pumps in `joined`. It's
// none if they have them all already.
pub fn State.handover(self, section_id: Str, pumps: Pumps, joined: Pumps) -> Handover? {
  claim if result is some(it) { it.pumps == pumps and it.verdict_count == @verdicts.size() }
  claim @is_handover_from(section_id, joined, pumps, result)

  if not @are_verdicts_counted(section_id) { panic("verdicts are numbered from 0, with no gaps") }
  edges = @edges(section_id)
  offered = latest_to_each_revision(@objections_among(section_id, joined, edges))
  objections = @lacked_by(section_id, pumps, edges, offered)
  if objections.is_empty() { return none }
  Handover { pumps, objections, verdict_count: @verdicts.size() }
}

// A verdict that was numbered any higher would be taken for the answer to a handover.
fn State.are_verdicts_counted(self, section_id: Str) -> Bool {
  claim result == every key: (Text, Int, Int) {
    if key.0 == section_id and @verdicts.row(key) is not none { key.2 < @verdicts.size() }
  }

  for row in @verdicts.all().under(section_id) {
    if row.key().2 >= @verdicts.size() { return false }
  }

  true
}

// Gives the objections that stand for any of these pumps.
fn State.objections_among(
  self,
  section_id: Str,
  pumps: Pumps,
  edges: Set<Int>,
) -> List<(Subject, VerdictKey)> {
  proved require @has_edges_in(section_id, edges)
  claim every subject: Subject {
    (any it in result { it.0 == subject }) == @stands_for_any(section_id, subject, pumps)
  }

  claim every (subject, key) in result {
    @is_objection((section_id, key.revision, key.order), subject)
  }

  batches = @batches(section_id, pumps, edges)
  var found = List<(Subject, VerdictKey)>()
  for at, batch in batches {
    invariant every subject: Subject {
      (any it in found { it.0 == subject })
        == any done in batches[..at] { @objection_stands(section_id, subject, done.first) }
    }

    invariant every (subject, key) in found {
      @is_objection((section_id, key.revision, key.order), subject)
    }

    found.extend(@objections(section_id, batch.first))
  }

  found
}

// An earlier objection over the same subject would never be shown, so it needn't be saved again.
fn latest_to_each_revision(objections: [(Subject, VerdictKey)]) -> List<(Subject, VerdictKey)> {
  claim every kept in result { objections.has(kept) }
  claim every given in objections {
    any kept in result { kept.0 == given.0 }
  }

  oldest_first = objections.sorted_by(((_, key)) => key.order)
  Map.of(oldest_first, it => ((copy it.0, it.1.revision), copy it)).values()
}

// Leaves out the objections that already stand for all of these pumps.
fn State.lacked_by(
  self,
  section_id: Str,
  pumps: Pumps,
  edges: Set<Int>,
  offered: [(Subject, VerdictKey)],
) -> List<(Subject, VerdictKey)> {
  proved require @has_edges_in(section_id, edges)
  claim every it in result { offered.has(it) }
  claim every serial: Serial {
    every it in offered {
      if pumps.has(serial) {
        result.has(it) or @objection_stands(section_id, it.0, serial)
      }
    }
  }

  batches = @batches(section_id, pumps, edges)
  var held_by_all = Set.of(offered)
  for at, batch in batches {
    invariant every done in batches[..at] {
      every it in held_by_all { @objection_stands(section_id, it.0, done.first) }
    }

    held_by_all = Set.of(@objections(section_id, batch.first).filter(it => held_by_all.has(it)))
  }

  offered.filter(it => not held_by_all.has(it))
}
