// Finds a section's wordings, and cuts them into batches. A wording has no row of its own: it's the
// revisions that begin at the same serial. A revision keeps the serial that it was written for, and
// after a move its section's `moved_to` has the present one.
part of state

// A wording as it is now: its latest revision, and all the pumps that are shown that.
pub data Span { revision: Int, pumps: Pumps }

// Gives the section's wordings, in the order of their pumps.
pub fn State.spans(self, user: User, section_id: Str) -> List<Span> {
  claim if succeeds {
    every span in result { @is_span(section_id, span) }
  }

  claim if succeeds {
    every serial: Serial {
      any span in result { span.pumps.has(serial) }
    }
  }

  claim if succeeds {
    every i in 0..result.size {
      every j in 0..i { result[j].pumps.last < result[i].pumps.first }
    }
  }

  var spans: List<Span> = [@span_from(user, section_id, 1)]
  while spans.last() is some(span) and span.pumps.last < last_serial {
    invariant spans.size > 0 and every found in spans { @is_span(section_id, found) }
    invariant every serial: Serial {
      serial > spans[spans.size - 1].pumps.last or any found in spans { found.pumps.has(serial) }
    }

    invariant every i in 0..spans.size {
      every j in 0..i { spans[j].pumps.last < spans[i].pumps.first }
    }

    spans.push(@span_from(user, section_id, span.pumps.last + 1))
  }

  spans
}

// Gives the wording that begins at `first_serial`.
pub fn State.span_from(self, _user: User, section_id: Str, first_serial: Serial) -> Span {
  claim if succeeds {
    result.pumps.first == first_serial and @is_span(section_id, result)
  }

  if @span_at(section_id, first_serial) is some(span) and span.pumps.first == first_serial {
    return span
  }

  fail calls.not_found("There's no such wording.")
}

// Gives the wording that was opened, unless its range has changed since.
pub fn State.unchanged_span(self, section_id: Str, opened: OpenedRange) -> Span? {
  claim if result is some(span) { span.pumps == opened.pumps and @is_span(section_id, span) }

  span = try @span_at(section_id, opened.pumps.first)
  if opened.is_unchanged(span.pumps, @moves_of(section_id)) { span } else { none }
}

// Finds the wording that a pump has.
fn State.span_at(self, section_id: Str, serial: Serial) -> Span? {
  claim if result is some(span) { span.pumps.has(serial) and @is_span(section_id, span) }

  moved_to = @moved_to(section_id)
  var best: (Serial, Int)? = none, last: Serial = last_serial
  spec var next = 0  // a revision of the wording that follows `last`
  for row in @revisions.all().under(section_id) {
    invariant serial <= last
    invariant if best is some((first, revision)) {
      first <= serial and @begins_at(section_id, revision) == first
    }

    invariant last == last_serial or @begins_at(section_id, next) == last + 1
    invariant every key: (Text, Int) {
      if key.0 == section_id
          and @begins_at(section_id, key.1) is some(start)
          and not _rest.rows_left().has(key) {
        start > last or (best is some(found) and (start, key.1) <= found)
      }
    }

    revision = row.key().1
    first: Serial = moved_to.get(revision) else row.read(it => it.first_serial)
    if first > serial {
      if first <= last {
        last = first - 1
        spec next = revision
      }
    } else if not (best is some(rival) and rival > (first, revision)) {
      best = (first, revision)
    }
  }

  (first, revision) = try best
  Span { revision, pumps: Pumps { first, last } }
}

// ## Moves

// Gives the oldest first.
pub fn State.moves_of(self, section_id: Str) -> List<Move> {
  @events.all()
    .under(section_id)
    .values()
    .filter_map(it => if it.deed is :moved(from, to, _) { some(Move { from, to }) } else { none })
}

fn State.moved_to(self, section_id: Str) -> Map<Int, Serial> {
  @sections.get(section_id)?.moved_to else Map()
}

// Gives what the section's `moved_to` becomes, if the wording that begins at `from` is moved.
fn State.after_move(self, section_id: Str, from: Serial, to: Serial) -> Map<Int, Serial> {
  claim every revision: Int {
    result.get(revision)
      == if @begins_at(section_id, revision) == from {
        some(to)
      } else {
        @moved_to(section_id).get(revision)
      }
  }

  before = @moved_to(section_id)
  var after = copy before
  for row in @revisions.all().under(section_id) {
    invariant every number: Int {
      is_done = not _rest.rows_left().has((Text(section_id), number))
      after.get(number)
        == if is_done and @begins_at(section_id, number) == from {
          some(to)
        } else {
          before.get(number)
        }
    }

    revision = row.key().1
    if (before.get(revision) else row.read(it => it.first_serial)) == from { after[revision] = to }
  }

  after
}

// ## Batches

// Gives the serials at which the section's verdicts and handovers begin or stop. Only a move can
// leave one within a wording.
pub fn State.edges(self, section_id: Str) -> Set<Int> {
  claim @has_edges_in(section_id, result)

  var edges = Set<Int>()
  for row in @verdicts.all().under(section_id) {
    invariant every key: (Text, Int, Int) {
      if key.0 == section_id and @verdicts.row(key) is some(it) and not _rest.rows_left().has(key) {
        edges.has(it.pumps.first) and edges.has(it.pumps.last + 1)
      }
    }

    pumps = row.read(it => it.pumps)
    _ = edges.add(pumps.first)
    _ = edges.add(pumps.last + 1)
  }

  spec of_verdicts = edges
  for row in @events.all().under(section_id) {
    invariant every edge in of_verdicts { edges.has(edge) }
    invariant every key: (Text, Int) {
      if key.0 == section_id
          and @events.row(key)?.handover is some(it)
          and not _rest.rows_left().has(key) {
        edges.has(it.pumps.first) and edges.has(it.pumps.last + 1)
      }
    }

    pumps = row.read(it => it.handover?.pumps) else continue
    _ = edges.add(pumps.first)
    _ = edges.add(pumps.last + 1)
  }

  edges
}

// Cuts a range into batches, whose pumps have had the same verdicts.
pub fn State.batches(self, section_id: Str, pumps: Pumps, edges: Set<Int>) -> List<Pumps> {
  proved require @has_edges_in(section_id, edges)
  claim are_shared_out(pumps, result)
  claim every batch in result { @is_batch(section_id, batch) }

  pumps.cut_at(edges)
}
