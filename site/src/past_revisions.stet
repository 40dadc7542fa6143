// What the editor and a check-in look up in a section's revisions, which have the oldest first.
import ../../share/bands { Serial }
import ../../share/checks { SignedVerdict }
import ../../src/history { SignedRevision }

// No move changes a wording's first revision, so unsaved work knows its wording by that.
pub fn first_revision_of(revisions: [SignedRevision], begins_at: Serial) -> read SignedRevision {
  at = revisions.find_where(it => it.begins_at == begins_at) else panic("a wording has a revision")
  revisions[at]
}

// Gives the last revision before `number` that has a verdict for this pump. Only such a one has
// words that the pump's wording came from.
pub fn last_checked_before(
  revisions: [SignedRevision],
  number: Int,
  serial: Serial,
) -> read SignedRevision? {
  revisions.last_where(it => it.number < number and not verdicts_for(it, serial).is_empty())
}

// Gives those of a pump's last verdicts that were on an earlier revision than `number`. A move can
// give a pump a lower revision, so its last needn't be on the highest.
pub fn last_verdicts_before(
  revisions: [SignedRevision],
  number: Int,
  serial: Serial,
) -> List<SignedVerdict> {
  oldest_first = revisions
    .flat_map(revision => verdicts_for(revision, serial).map(it => (revision.number, copy it)))
    .sorted_by(((_, verdict)) => verdict.at)
  Map
    .of(oldest_first, it => (copy it.1.subject, copy it))
    .values()
    .filter_map(((given_on, verdict)) => if given_on < number { some(copy verdict) } else { none })
}

fn verdicts_for(revision: SignedRevision, serial: Serial) -> List<SignedVerdict> {
  revision.verdicts.filter(it => it.pumps.has(serial)).map(it => copy it.verdict)
}
