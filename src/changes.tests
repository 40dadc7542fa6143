import calls { Seen }
import tasks
import server/scenarios { TestClient }
import ./account { signed_in }
import ./helpers {
  add_section, band_of, log_change, needs_rewrite, only_wording, open_works, revise, reword,
  still_right, vouch,
}
import ./main { play }
import ./people { invited }
import ./sections

with scenarios

test "only an engineer logs or withdraws a change, and only to a part that exists" {
  play(() => {
    works = open_works()
    number = log_change(works.eli, works.seal, 100)
    for outsider in [copy works.wren, signed_in("admin"), invited("Rae").0] {
      expect log_change(outsider, works.seal, 100) fails e and e.kind is :forbidden
      expect outsider.send(Server.changes.withdraw(number, "A typo")) fails e
        and e.kind is :forbidden
    }

    expect log_change(works.eli, "made-up", 100) fails e and e.kind is :not_found
  })
}

test "a change is withdrawn once, and not by someone whose section it puts in doubt" {
  play(() => {
    works = open_works()
    (both, _) = invited("Bo", :engineer_writer)
    reword(both, works.section, "Tighten to 25 Nm.")
    both.send(Server.changes.withdraw(log_change(works.eli, works.impeller, 100), "A typo"))

    withdrawing = Server.changes.withdraw(log_change(both, works.seal, 100), "A typo")
    expect both.send(withdrawing) fails e and e.message.contains("another engineer has to withdraw")
    works.eli.send(withdrawing)
    expect works.eli.send(withdrawing) fails e
      and e.message == "This change has already been withdrawn."
  })
}

fn is_kept_from_withdrawing(writer: TestClient, number: Int) -> Bool {
  writer.send(Server.changes.withdraw(number, "A typo")) fails e
    and e.message.contains("another engineer has to withdraw")
}

test "a writer can't shed an objection by taking its part off, withdrawing, and putting it back" {
  play(() => {
    works = open_works()
    (both, _) = invited("Bo", :engineer_writer)
    two_parts: List<Text> = [copy works.seal, copy works.impeller]
    revise(both, works.section, typed => { typed.part_ids = two_parts })
    change = log_change(works.eli, works.impeller, 300)
    vouch(works.eli, works.section, [still_right(:original), needs_rewrite(:change(change), "No.")])

    revise(both, works.section, typed => { typed.part_ids = [copy works.seal] })
    expect is_kept_from_withdrawing(both, change)
    revise(both, works.section, typed => { typed.part_ids = two_parts })
    vouch(works.eli, works.section, [still_right(:original)])
    expect band_of(works) == "Confirmed up to 299 · Wrong from 300"
  })
}

test "any one of a writer's sections keeps them from withdrawing, even while it's retired" {
  play(() => {
    works = open_works()
    (both, _) = invited("Bo", :engineer_writer)
    about_impeller = each(0..3)
    for n in 0..3 {
      part_id = if n == about_impeller { works.impeller } else { works.seal }
      id = add_section(both, "{n}", "Clearances", [copy part_id])
      if n == 1 { both.send(Server.sections.retire(id, Seen.of(1), "Moved")) }
    }

    expect is_kept_from_withdrawing(both, log_change(works.eli, works.impeller, 300))
  })
}

test "a withdrawal doesn't clear a section that its engineer goes on to write" {
  play(() => {
    works = open_works()
    (both, _) = invited("Bo", :engineer_writer)
    change = log_change(works.eli, works.seal, 300)
    vouch(works.eli, works.section, [still_right(:original), needs_rewrite(:change(change), "No.")])
    both.send(Server.changes.withdraw(change, "A typo"))
    vouch(works.eli, works.section, [helpers.overturned(:change(change))])
    expect band_of(works) == "Confirmed for every pump"

    revise(both, works.section, typed => { typed.title = "Seals" })
    vouch(works.eli, works.section, [still_right(:original)])
    expect band_of(works) == "Confirmed up to 299 · Unchecked from 300"
    vouch(works.eli, works.section, [still_right(:change(change))])
    expect band_of(works) == "Confirmed for every pump"
  })
}

test "changes that are logged at the same moment each get a number of their own" {
  play(() => {
    works = open_works()
    engineers = [copy works.eli, invited("Eva", :engineer).0, invited("Ed", :engineer).0]
    numbers = tasks.map_index(3, i => log_change(engineers[i], works.seal, 100))
    expect numbers.sorted() == [1, 2, 3]
  })
}

test "withdrawing a change while becoming a section's writer doesn't clear it, whichever comes first" {
  play(() => {
    works = open_works()
    (both, _) = invited("Bo", :engineer_writer)
    withdrawing = Server.changes.withdraw(log_change(works.eli, works.seal, 300), "A typo")
    revising = Server.sections.revise(works.section, only_wording, helpers.rewording(works), "")
    simulate(only: [], () => {
      _ = tasks.map_index(2, i => {
        reply = if i == 0 { both.post_call(withdrawing) } else { both.post_call(revising) }
        reply.status()
      })

      vouch(works.eli, works.section, [still_right(:original)])
      expect band_of(works) == "Confirmed up to 299 · Unchecked from 300"
    })
  })
}
