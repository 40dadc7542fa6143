// A range of pumps, such as those that one wording of a section is for.
import ./bands { Serial, last_serial }

// Both ends are included.
pub data Pumps { first: Serial, last: Serial } where first <= last

pub const every_pump = Pumps { first: 1, last: last_serial }

pub fn Pumps.has(self, serial: Int) -> Bool { @first <= serial <= @last }

// Gives those that have a change which begins at this serial.
pub fn Pumps.from(self, serial: Serial) -> Pumps {
  require serial <= @last

  Pumps { first: max(@first, serial), last: @last }
}

// Whether a new wording can begin here, and leave this one some pumps.
pub fn Pumps.may_split_at(self, serial: Int) -> Bool { @first < serial <= @last }

// As in "Pumps 1 to 4999".
pub fn Pumps.label(self) -> Text {
  if self == every_pump { return "Every pump" }
  if @first == @last { return "Pump {@first}" }
  if @last == last_serial { "Pumps from {@first}" } else { "Pumps {@first} to {@last}" }
}

// Cuts the range into pieces, so that one begins at each of these serials that's within it.
pub fn Pumps.cut_at(self, serials: Set<Int>) -> List<Pumps> {
  claim are_shared_out(self, result)
  claim every piece in result {
    every serial in serials { not piece.may_split_at(serial) }
  }

  var pieces = List<Pumps>(), rest = copy self
  loop {
    invariant @first <= rest.first and rest.last == @last
    invariant every pump: Serial {
      (@first <= pump < rest.first) == any piece in pieces { piece.has(pump) }
    }

    invariant every i in 0..pieces.size {
      pieces[i].last < rest.first and every j in 0..i { pieces[j].last < pieces[i].first }
    }

    invariant every piece in pieces {
      every serial in serials { not piece.may_split_at(serial) }
    }

    var last = rest.last
    for serial in serials {
      invariant rest.first <= last <= rest.last
      invariant every other in serials { _rest.has(other) or not (rest.first < other <= last) }

      if rest.first < serial <= last { last = serial - 1 }
    }

    pieces.push(Pumps { first: rest.first, last })
    if last == rest.last { return pieces }
    rest.first = last + 1
  }
}

// Whether each of the pumps is in just one piece, in order, and no others are.
pub spec fn are_shared_out(whole: Pumps, pieces: [Pumps]) -> Bool {
  has_the_same_pumps = every serial: Serial {
    whole.has(serial) == any piece in pieces { piece.has(serial) }
  }

  has_the_same_pumps and every i in 0..pieces.size {
    every j in 0..i { pieces[j].last < pieces[i].first }
  }
}
