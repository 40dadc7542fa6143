// The rows that the server saves. A form shows the message that follows each `where`.
import server/store
import ../share/bands { Serial }
import ../share/findings { Finding, Subject }
import ../share/pumps { Pumps, every_pump }

pub type UserName = Text
  where not it.is_blank() and it.char_count() <= 100, "Enter a name of up to 100 characters."

// ## Parts

pub type PartCode = Text
  where not it.is_blank() and it.char_count() <= 30, "Enter a part number of up to 30 characters."

pub type PartName = Text
  where not it.is_blank() and it.char_count() <= 80, "Name the part, in up to 80 characters."

pub data Part { code: PartCode, name: PartName }

// ## Sections

pub type SectionNumber = Text
  where not it.is_blank() and it.char_count() <= 12,
    "Enter a number such as 4.2, of up to 12 characters."

pub type Title = Text
  where not it.is_blank() and it.char_count() <= 120, "Enter a title of up to 120 characters."

pub type SectionText = Text
  where not it.is_blank() and it.char_count() <= 20_000,
    "Enter the text, in up to 20,000 characters."

pub type PartIds = List<Text> where 1 <= it.size <= 500, "Choose at least one part, and up to 500."
pub type Note = Text where it.char_count() <= 1_000, "Keep this to 1,000 characters."

// `revision` is the number of the latest, of any wording. `writer_ids` has all of their writers.
// `moved_to` has the present first serial of each revision whose wording has since been moved.
pub data Section {
  number: SectionNumber,
  revision: Int,
  writer_ids: List<Text>,
  is_retired: Bool = false,
  moved_to: Map<Int, Serial> = Map(),
}

// This is what an engineer vouches for, so changing any of it makes a new revision.
pub data Words { title: Title, part_ids: PartIds, text: SectionText }

// `first_serial` is the one that it was written for, and holds until its wording is moved.
// Revisions that begin at the same serial are of the same wording, which runs until the next
// begins.
pub data Revision {
  words: Words,
  note: Note,
  writer_id: Text,
  at: Moment,
  first_serial: Serial = 1,
}

pub Revision is store.Row { words as "wording" }

// What a writer can do to a section without revising it.
pub type Deed =
  | retired(reason: Reason)
  | restored
  | renumbered(from: SectionNumber, to: SectionNumber)
  | moved(from: Serial, to: Serial, reason: Reason)

// `revision` is the one that was the latest, which gives this its place in the section's history.
pub data Event {
  deed: Deed,
  revision: Int,
  writer_id: Text,
  at: Moment,
  handover: Handover? = none,
}

pub Event is store.Row { handover as "reopening" }

// A move gave `pumps` to a wording that had these objections. Each stands for all of them, until a
// verdict on its subject comes after the first `verdict_count` in the manual.
pub data Handover { pumps: Pumps, objections: List<(Subject, VerdictKey)>, verdict_count: Int }

pub Handover is store.Row {
  version = 2

  fn upgrade(take old: Reopening) -> Handover {
    objections = old.objections.map((subject, key) => (copy subject, copy key))
    Handover { pumps: old.pumps, objections, verdict_count: old.verdict_count }
  }
}

// A Handover as an earlier release saved it, with at most one objection to a subject.
data Reopening { pumps: Pumps, objections: Map<Subject, VerdictKey>, verdict_count: Int }

pub Reopening is store.Row

// ## Design changes

pub type Summary = Text
  where not it.is_blank() and it.char_count() <= 300, "Say what changed, in up to 300 characters."

pub type Reason = Text
  where not it.is_blank() and it.char_count() <= 300, "Say why, in up to 300 characters."

// A change is built into every pump from `first_serial` on.
pub data Change {
  part_id: Text,
  first_serial: Serial,
  summary: Summary,
  engineer_id: Text,
  at: Moment,
  withdrawal: Withdrawal? = none,
}

pub data Withdrawal { reason: Reason, engineer_id: Text, at: Moment }

// ## Verdicts

// Where one of a section's verdicts is saved.
pub data VerdictKey { revision: Int, order: Int }

// `pumps` are those that its wording had when it was given. It goes on speaking for them when some
// get a new wording, which is how that inherits an objection.
pub data Verdict {
  subject: Subject,
  finding: Finding,
  note: Note,
  engineer_id: Text,
  at: Moment,
  pumps: Pumps = every_pump,
} where finding is :still_right or not note.is_blank()
