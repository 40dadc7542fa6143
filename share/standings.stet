// How a section stands, in the form that every screen shows.
import ./bands { Band, Serial, Status, Stretch, last_serial }
import ./checks { Check }
import ./findings { Subject }
import ./moves { Move, follow }
import ./opened { OpenedRange, Version }
import ./pumps { Pumps }

// `revision` is the latest of any wording. The wordings are in the order of their pumps.
pub data Standing {
  key id: Text,
  number: Text,
  former_numbers: List<Text>,
  revision: Int,
  verdict_count: Int,
  moves: List<Move>,
  is_mine: Bool,
  wordings: List<WordingStanding>,
}

pub data WordingStanding {
  key revision: Int,
  pumps: Pumps,
  title: Text,
  parts: List<NamedPart>,
  batches: List<Batch>,
}

// A run of a wording's pumps that have had the same verdicts. Until a move, that's all of them.
pub data Batch {
  pumps: Pumps,
  band: Band,           // This says nothing about other pumps.
  checks: List<Check>,  // These are in the order that they reached the pumps.
}

pub data NamedPart { key id: Text, label: Text }

pub fn Standing.version(self) -> Version {
  Version { revision: @revision, move_count: @moves.size }
}

pub fn Standing.is_at(self, opened: Version) -> Bool { @version() == opened }

pub fn Standing.wording_for(self, serial: Serial) -> read WordingStanding {
  claim result.pumps.has(serial) and @wordings.has(result)

  at = @wordings.find_where(it => it.pumps.has(serial)) else panic("every pump has a wording")
  @wordings[at]
}

// Finds the wording that began at `first_serial` after `move_count` moves, wherever it is now.
pub fn Standing.wording_since(self, first_serial: Serial, move_count: Int) -> read WordingStanding {
  @wording_for(follow(first_serial, @moves, move_count))
}

pub fn Standing.range_at(self, serial: Serial) -> OpenedRange {
  OpenedRange { pumps: @wording_for(serial).pumps, move_count: @moves.size }
}

pub fn Standing.still_has(self, opened: OpenedRange) -> Bool {
  opened.is_unchanged(@wording_for(opened.pumps.first).pumps, @moves)
}

pub fn WordingStanding.batch_for(self, serial: Serial) -> read Batch {
  claim result.pumps.has(serial) and @batches.has(result)

  at = @batches.find_where(it => it.pumps.has(serial)) else panic("each of its pumps has a batch")
  @batches[at]
}

pub fn Standing.batch_for(self, serial: Serial) -> read Batch {
  @wording_for(serial).batch_for(serial)
}

pub fn Standing.status(self, serial: Serial) -> Status {
  claim any wording in @wordings { wording.gives(serial, result) }

  @batch_for(serial).band.at(serial)
}

pub fn Standing.heading(self, serial: Serial = last_serial) -> Text {
  "{@number} {@wording_for(serial).title}"
}

pub fn WordingStanding.part_labels(self) -> Text { @parts.map(part => part.label).join(", ") }

// Gives one check for each step in the design, which is the worst that any of the batches has.
pub fn WordingStanding.checks(self) -> List<Check> {
  if @batches is [only] { return copy only.checks }
  var rows = Map<Subject, Check>()
  for batch in @batches {
    for check in batch.checks {
      rows.get_or_insert(check.subject, check)
        .add_range(batch.pumps.from(check.first_serial), check)
    }
  }

  var summed = rows.values()
  for edit row in summed {
    if row.ranges[0].pumps == @pumps.from(row.first_serial) { row.ranges.clear() }
  }

  summed.sorted_by(it => (it.first_serial, if it.subject is :change(number) { number } else { 0 }))
}

pub spec fn WordingStanding.gives(self, serial: Serial, status: Status) -> Bool {
  any batch in @batches { batch.pumps.has(serial) and batch.band.at(serial) == status }
}

fn WordingStanding.stretches(self, low: Serial, high: Serial) -> List<Stretch> {
  claim every run in result { run.first <= run.last }
  claim every serial: Serial {
    every status: Status {
      bands.colors(result, serial, status) == (low <= serial <= high and @gives(serial, status))
    }
  }

  @batches.flat_map(it => it.band.stretches(max(low, it.pumps.first), min(high, it.pumps.last)))
}

pub fn WordingStanding.describe(self) -> Text {
  bands.describe(bands.joined(@stretches(1, last_serial)))
}

// Cuts the pumps from `low` to `high` into the runs that are drawn and described.
pub fn Standing.stretches(self, low: Serial, high: Serial) -> List<Stretch> {
  // Each pump gets the color that its own wording's batch gives it, and no other.
  claim every serial: Serial {
    every status: Status {
      bands.colors(result, serial, status)
        == (low <= serial <= high and any wording in @wordings { wording.gives(serial, status) })
    }
  }

  bands.joined(@wordings.flat_map(it => it.stretches(low, high)))
}

pub fn Standing.describe(self) -> Text { bands.describe(@stretches(1, last_serial)) }
