// Logging a design change, and withdrawing one that was logged by mistake.
import calls
import server/backend { Tx, User }
import ../share/bands { Serial }
import ./records { Change, Withdrawal }
import ./state { permit, State }

pub data NewChange { part_id: Text, first_serial: Serial, summary: records.Summary }

// Returns the change's number.
export mutation log(user: User, edit db: State, edit tx: Tx, change: NewChange) -> Int {
  permit(tx, :vouch)
  NewChange { part_id, first_serial, summary } = change
  _ = db.part(user, part_id)
  db.add_change(Change { part_id, first_serial, summary, engineer_id: tx.user_id, at: tx.now })
}

// A change is never altered, so its number is enough to say what the engineer saw.
export mutation withdraw(
  user: User,
  edit db: State,
  edit tx: Tx,
  number: Int,
  reason: records.Reason,
) {
  permit(tx, :vouch)
  change = db.change(user, number)
  if db.withdrawal_refusal(tx.user_id, change) is some(why) { fail calls.forbidden(why) }
  withdrawal = Withdrawal { reason, engineer_id: tx.user_id, at: tx.now }
  db.put_change(number, Change { ..change, withdrawal })
}
