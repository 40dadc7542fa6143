// What the server accepts at a check-in. check_in_page.tests has the page.
import tasks
import server/scenarios { kill, start }
import ./account { signed_in }
import ./changes
import ./helpers {
  band_of, log_change, needs_rewrite, only_wording, open_works, revise, reword, still_right,
  unmoved, vouch,
}
import ./history
import ./main { play }
import ./people { invited }
import ./sections
import ./standing

with scenarios

test "a section is confirmed as far as it's cleared, and a late change puts it in doubt again" {
  play(() => {
    works = open_works()
    change = log_change(works.eli, works.seal, 300)
    _ = log_change(works.eli, works.impeller, 50)
    vouch(works.eli, works.section, [still_right(:original), still_right(:change(change))])
    expect band_of(works) == "Confirmed for every pump"

    late = log_change(works.eli, works.seal, 200)
    expect band_of(works) == "Confirmed up to 199 · Unchecked from 200"
    works.eli.send(Server.changes.withdraw(late, "It was another part."))
    expect band_of(works) == "Confirmed for every pump"
  })
}

test "a revision sets the verdicts aside, but a new number or the same words again don't" {
  play(() => {
    works = open_works()
    revise(works.wren, works.section, typed => {
      typed.part_ids = [copy works.seal, copy works.impeller]
    })

    vouch(works.eli, works.section, [still_right(:original)])
    revise(works.wren, works.section, typed => {
      typed.number = "4.3"
      typed.part_ids = [copy works.impeller, copy works.seal, copy works.seal]
    })

    expect band_of(works) == "Confirmed for every pump"

    match each(0..3) {
      0 => reword(works.wren, works.section, "Tighten to 25 Nm.")
      1 => revise(works.wren, works.section, typed => { typed.title = "Seals" })
      else => revise(works.wren, works.section, typed => { typed.part_ids = [copy works.seal] })
    }

    expect band_of(works) == "Unchecked for every pump"
  })
}

test "a part that a revision adds brings its changes with it" {
  play(() => {
    works = open_works()
    _ = log_change(works.eli, works.impeller, 50)
    revise(works.wren, works.section, typed => { typed.part_ids = [copy works.impeller] })
    vouch(works.eli, works.section, [still_right(:original)])
    expect band_of(works) == "Confirmed up to 49 · Unchecked from 50"
  })
}

test "only an engineer gives a verdict" {
  play(() => {
    works = open_works()
    for outsider in [invited("Will", :writer).0, invited("Rae").0, signed_in("admin")] {
      expect vouch(outsider, works.section, [still_right(:original)]) fails e
        and e.message == "Only engineers can log changes and give verdicts."
    }
  })
}

test "nobody clears a section that they wrote any revision of, even as an engineer" {
  play(() => {
    works = open_works()
    (both, _) = invited("Bo", :engineer_writer)
    vouch(both, works.section, [still_right(:original)])
    reword(both, works.section, "Tighten to 25 Nm.")
    signed_in("admin").send(Server.people.set_role(works.wren_id, :engineer))
    for writer in [both, copy works.wren] {
      expect vouch(writer, works.section, [still_right(:original)]) fails e
        and e.message == "You wrote this section, so another engineer has to check it."
    }
  })
}

test "a verdict is refused if the section was revised after it was opened, even back again" {
  play(() => {
    works = open_works()
    reword(works.wren, works.section, "Tighten to 25 Nm.")
    reword(works.wren, works.section, "Tighten to 20 Nm.")
    for opened in [1, 2, 4] {
      late = Server.verdicts.check_in(works.section, 1, unmoved(opened), Seen.of(0), [
        still_right(:original),
      ])
      expect works.eli.send(late) fails e and e.message.contains("revised after you opened it")
    }

    expect band_of(works) == "Unchecked for every pump"
  })
}

test "an objection takes a note, and so does overturning one" {
  play(() => {
    works = open_works()
    expect vouch(works.eli, works.section, [needs_rewrite(:original, " ")]) fails e
      and e.message == "Original design: add a note that says why."
    vouch(works.eli, works.section, [needs_rewrite(:original, "It's 25 Nm.")])
    expect vouch(works.eli, works.section, [still_right(:original)]) fails e
      and e.message.contains("add a note")
    expect band_of(works) == "Wrong for every pump"
    vouch(works.eli, works.section, [Answer { ..still_right(:original), note: "I misread it." }])
    expect band_of(works) == "Confirmed for every pump"
  })
}

test "a check-in with one bad verdict saves none of them" {
  play(() => {
    works = open_works()
    (unrelated, withdrawn) =
      (log_change(works.eli, works.impeller, 50), log_change(works.eli, works.seal, 60))
    works.eli.send(Server.changes.withdraw(withdrawn, "A typo"))
    subjects: List<Subject> = [:change(unrelated), :change(withdrawn), :change(3), :original]
    for subject in subjects {
      expect vouch(works.eli, works.section, [still_right(:original), still_right(subject)]) fails e
        and e.kind is :invalid
    }

    expect vouch(works.eli, works.section, []) fails e and e.message == "Give at least one verdict."
    expect band_of(works) == "Unchecked for every pump"
  })
}

// ## At the same moment

test "of two engineers who check in at once, one is asked to read the other's verdict" {
  play(() => {
    works = open_works()
    engineers = [copy works.eli, invited("Eva", :engineer).0]
    answers = [still_right(:original), needs_rewrite(:original, "It's 25 Nm.")]
    simulate(only: [], () => {
      saved = tasks.map_index(2, i => {
        call = Server.verdicts.check_in(works.section, 1, unmoved(1), Seen.of(0), [copy answers[i]])
        engineers[i].post_call(call).status() < 300
      })

      expect saved[0] != saved[1]
      expect band_of(works)
        == if saved[0] { "Confirmed for every pump" } else { "Wrong for every pump" }
    })
  })
}

test "a check-in that races a revision lands on the words that were read, or not at all" {
  play(() => {
    works = open_works()
    checking =
      Server.verdicts.check_in(works.section, 1, unmoved(1), Seen.of(0), [still_right(:original)])
    revising = Server.sections.revise(works.section, only_wording, helpers.rewording(works), "")
    simulate(only: [], () => {
      saved = tasks.map_index(2, i => {
        reply = if i == 0 { works.eli.post_call(checking) } else { works.wren.post_call(revising) }
        reply.status() < 300
      })

      past = works.eli.send(Server.history.of_section(works.section))
      expect past.revisions.map(it => it.verdicts.size) == [if saved[0] { 1 } else { 0 }, 0]
      expect band_of(works) == "Unchecked for every pump"
    })
  })
}

test "a check-in is saved whole and once, even if the server crashes or its disk fails" {
  set_time_limit(5m)
  play(() => {
    works = open_works()
    change = log_change(works.eli, works.seal, 100)
    call = Server.verdicts.check_in(works.section, 1, unmoved(1), Seen.of(0), [
      still_right(:original),
      needs_rewrite(:change(change), "No."),
    ])
    same_call = works.eli.with_header("idempotency-key", "check-in")
    _ = simulate(() => same_call.post_call(call))
    same_call.send(call)
    kill()
    start([])
    expect band_of(works) == "Confirmed up to 99 · Wrong from 100"
    expect works.eli.send(Server.standing.all())[0].verdict_count == 2
  })
}
