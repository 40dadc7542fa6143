// A Band says how a section stands for a batch of pumps, which have the same words and verdicts. A
// doubt carries on to all of its later pumps, so it runs from confirmed through unchecked to wrong,
// and two numbers describe all of it. A section is drawn as its batches' bands, end to end.

pub const last_serial = 999_999_999_999

pub type Serial = Int
  where 1 <= it <= last_serial, "Enter a serial number: a whole number from 1, of up to 12 digits."

// The worst comes first.
pub table Status | label: Str {
  wrong          | "Wrong"
  unchecked      | "Unchecked"
  confirmed      | "Confirmed"
}

// How a section stands against one step in the design, which is in every pump from `first_serial`
// on.
pub data Mark { first_serial: Serial, status: Status }

pub data Band { unconfirmed_from: Serial?, wrong_from: Serial? }

pub fn Band.new(marks: [Mark]) -> Band {
  claim every serial: Serial {
    (result.at(serial) is :confirmed)
      == every mark in marks { mark.first_serial > serial or mark.status is :confirmed }
  }

  claim every serial: Serial {
    (result.at(serial) is :wrong)
      == any mark in marks { mark.first_serial <= serial and mark.status is :wrong }
  }

  Band {
    unconfirmed_from: earliest(marks.filter(mark => mark.status is not :confirmed)),
    wrong_from: earliest(marks.filter(mark => mark.status is :wrong)),
  }
}

fn earliest(marks: [Mark]) -> Serial? { marks.min_by(mark => mark.first_serial)?.first_serial }

pub fn Band.at(self, serial: Serial) -> Status {
  if @wrong_from is some(first) and first <= serial { return :wrong }
  if @unconfirmed_from is some(first) and first <= serial { return :unchecked }
  :confirmed
}

// A run of pumps for which a section stands the same way. Both ends are included.
pub data Stretch { status: Status, key first: Int, last: Int }

// Cuts the pumps from `low` to `high` into the runs that are drawn and described.
pub fn Band.stretches(self, low: Serial, high: Serial) -> List<Stretch> {
  // No pump is given the wrong color, and none is left out.
  claim every serial: Serial {
    every run in result {
      if run.first <= serial <= run.last { run.status == @at(serial) }
    }
  }

  claim every serial: Serial {
    (low <= serial <= high) == any run in result { run.first <= serial <= run.last }
  }

  claim every run in result { run.first <= run.last }

  wrong = no_later_than(@wrong_from, high + 1)
  unchecked = no_later_than(@unconfirmed_from, wrong)
  runs: List<Stretch> = [
    Stretch { status: :confirmed, first: low, last: unchecked - 1 },
    Stretch { status: :unchecked, first: max(low, unchecked), last: wrong - 1 },
    Stretch { status: :wrong, first: max(low, wrong), last: high },
  ]

  runs.filter(run => run.first <= run.last)
}

fn no_later_than(first: Serial?, limit: Int) -> Int {
  if first is some(serial) and serial < limit { serial } else { limit }
}

// Makes one run of any that meet and have the same status.
pub fn joined(runs: [Stretch]) -> List<Stretch> {
  proved require every run in runs { run.first <= run.last }
  claim every serial: Serial {
    every status: Status {
      colors(result, serial, status) == colors(runs, serial, status)
    }
  }

  var whole = List<Stretch>()
  for at, run in runs {
    invariant every done in whole { done.first <= done.last }
    invariant every serial: Serial {
      every status: Status {
        colors(whole, serial, status) == colors(runs[..at], serial, status)
      }
    }

    if whole.last() is some(before)
        and before.status == run.status
        and before.last + 1 == run.first {
      whole[whole.size - 1].last = run.last
    } else {
      whole.push(run)
    }
  }

  whole
}

pub spec fn colors(runs: [Stretch], serial: Int, status: Status) -> Bool {
  any run in runs { run.first <= serial <= run.last and run.status == status }
}

// A band in words, as in "Confirmed up to 2399 · Unchecked from 2400".
pub fn describe(runs: [Stretch]) -> Text { runs.map(run => run.describe()).join(" · ") }

fn Stretch.describe(self) -> Text {
  pumps = match (@first == 1, @last == last_serial) {
    (true, true) => "for every pump"
    (false, true) => "from {@first}"
    _ if @first == @last => "for {@first}"
    (true, false) => "up to {@last}"
    (false, false) => "from {@first} to {@last}"
  }

  "{@status.label} {pumps}"
}
