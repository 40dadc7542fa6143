// The reasons behind a band: each step in the design, and the verdict that stands on it.
import ./bands { Serial, Status }
import ./findings { Finding, Subject }
import ./pumps { Pumps }

// One step in the design, and how a section stands against it.
pub data Check {
  key label: Text,
  subject: Subject,
  first_serial: Serial,
  summary: Text,
  status: Status,
  verdict: SignedVerdict?,
  objection: Objection?,          // if that verdict asks for a rewrite
  ranges: List<RangeCheck> = [],  // if this sums up a wording whose pumps differ
}

pub data RangeCheck { pumps: Pumps, status: Status, verdict: SignedVerdict?, objection: Objection? }

// Adds the check of some later pumps to those that this sums up.
pub fn Check.add_range(edit self, pumps: Pumps, check: Check) {
  Check { status, verdict, objection, .. } = check
  if check.gravity() > @gravity() { self = Check { ..check, ranges: @ranges } }
  if @ranges.last() is some(before)
      and before.pumps.last + 1 == pumps.first
      and (before.status, before.verdict, before.objection) == (status, verdict, objection) {
    @ranges[@ranges.size - 1].pumps.last = pumps.last
  } else {
    @ranges.push(RangeCheck { pumps, status, verdict, objection })
  }
}

// An objection to the very words is the gravest, since it calls for a rewrite.
fn Check.gravity(self) -> Int {
  match @status {
    :confirmed => 0
    :unchecked => 1
    :wrong => if @objection?.is_revised_since == true { 2 } else { 3 }
  }
}

// What has happened around an objection that still stands.
pub data Objection {
  is_revised_since: Bool,
  is_change_withdrawn: Bool,
  is_change_dropped: Bool,  // It no longer counts, so only the objection keeps it among the checks.
}

pub data SignedVerdict {
  subject: Subject,
  finding: Finding,
  note: Text,
  engineer: Text,
  at: Moment,
}

// The reasons that a pump's report gives. `standing.reasons_fit_the_band` says what's proved of
// them.
pub fn doubts_for(serial: Serial, all: [Check]) -> List<Check> {
  objections_first(
    all.filter(check => check.first_serial <= serial and check.status is not :confirmed)
  )
}

pub fn objections_for(serial: Serial, all: [Check]) -> List<Check> {
  all.filter(check => check.first_serial <= serial and check.status is :wrong)
}

pub fn objections_first(all: [Check]) -> List<Check> {
  all.sorted_by(check => check.status is not :wrong)
}
