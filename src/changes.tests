import tasks
import server/scenarios
import ./account { signed_in }
import ./helpers { log_change, open_works, reword }
import ./main { play }
import ./people { invited }

with scenarios

test "only an engineer logs or withdraws a change, and only to a part that exists" {
  play(() => {
    works = open_works()
    number = log_change(works.eli, works.seal, 100)
    for outsider in [copy works.wren, signed_in("admin"), invited("Rae").0] {
      expect log_change(outsider, works.seal, 100) fails e and e.kind is :forbidden
      expect outsider.send(Server.changes.withdraw(number, "A typo")) fails e
        and e.kind is :forbidden
    }

    expect log_change(works.eli, "made-up", 100) fails e and e.kind is :not_found
  })
}

test "a change is withdrawn once, and not by someone whose section it puts in doubt" {
  play(() => {
    works = open_works()
    (both, _) = invited("Bo", :engineer_writer)
    reword(both, works.section, "Tighten to 25 Nm.")
    both.send(Server.changes.withdraw(log_change(works.eli, works.impeller, 100), "A typo"))

    withdrawing = Server.changes.withdraw(log_change(both, works.seal, 100), "A typo")
    expect both.send(withdrawing) fails e and e.message.contains("another engineer has to withdraw")
    works.eli.send(withdrawing)
    expect works.eli.send(withdrawing) fails e
      and e.message == "This change has already been withdrawn."
  })
}

test "changes that are logged at the same moment each get a number of their own" {
  play(() => {
    works = open_works()
    engineers = [copy works.eli, invited("Eva", :engineer).0, invited("Ed", :engineer).0]
    numbers = tasks.map_index(3, i => log_change(engineers[i], works.seal, 100))
    expect numbers.sorted() == [1, 2, 3]
  })
}
