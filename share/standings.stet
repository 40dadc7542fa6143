// How a section stands, in the form that every screen shows.
import ./bands { Band, Serial, Status, Stretch, last_serial }
import ./checks { Check }
import ./pumps { Pumps }

// `revision` is the latest of any wording. The wordings are in the order of their pumps.
pub data Standing {
  key id: Text,
  number: Text,
  former_numbers: List<Text>,
  revision: Int,
  verdict_count: Int,
  is_mine: Bool,
  wordings: List<WordingStanding>,
}

pub data WordingStanding {
  key revision: Int,
  pumps: Pumps,
  title: Text,
  parts: List<NamedPart>,
  band: Band,           // This says nothing about other pumps.
  checks: List<Check>,  // These are in the order that they reached the pumps.
}

pub data NamedPart { key id: Text, label: Text }

pub fn Standing.wording_for(self, serial: Serial) -> read WordingStanding {
  claim result.pumps.has(serial) and @wordings.has(result)

  at = @wordings.find_where(it => it.pumps.has(serial)) else panic("every pump has a wording")
  @wordings[at]
}

pub fn Standing.status(self, serial: Serial) -> Status { @wording_for(serial).band.at(serial) }

pub fn Standing.heading(self, serial: Serial = last_serial) -> Text {
  "{@number} {@wording_for(serial).title}"
}

pub fn WordingStanding.part_labels(self) -> Text { @parts.map(part => part.label).join(", ") }

// Cuts the pumps from `low` to `high` into the runs that are drawn and described.
pub fn Standing.stretches(self, low: Serial, high: Serial) -> List<Stretch> {
  // Each pump gets the color that its own wording gives it, and no other.
  claim every serial: Serial {
    every status: Status {
      bands.colors(result, serial, status)
        == (low <= serial <= high and any wording in @wordings {
          wording.pumps.has(serial) and wording.band.at(serial) == status
        })
    }
  }

  bands.joined(
    @wordings.flat_map(it => it.band.stretches(max(low, it.pumps.first), min(high, it.pumps.last)))
  )
}

pub fn Standing.describe(self) -> Text { bands.describe(@stretches(1, last_serial)) }
