// A range of pumps, such as those that one wording of a section is for.
import ./bands { Serial, last_serial }

// Both ends are included.
pub data Pumps { first: Serial, last: Serial } where first <= last

pub const every_pump = Pumps { first: 1, last: last_serial }

pub fn Pumps.has(self, serial: Int) -> Bool { @first <= serial <= @last }

pub fn Pumps.overlaps(self, other: Pumps) -> Bool { @first <= other.last and other.first <= @last }

// Whether a new wording can begin here, and leave this one some pumps.
pub fn Pumps.may_split_at(self, serial: Int) -> Bool { @first < serial <= @last }

// As in "Pumps 1 to 4999".
pub fn Pumps.label(self) -> Text {
  if self == every_pump { return "Every pump" }
  if @first == @last { return "Pump {@first}" }
  if @last == last_serial { "Pumps from {@first}" } else { "Pumps {@first} to {@last}" }
}
