import server/scenarios
import ./account { signed_in }
import ./changes
import ./helpers {
  band_of, log_change, needs_rewrite, open_works, revise, reword, still_right, vouch,
}
import ./main { play }
import ./people { invited }

with scenarios

test "a section is confirmed as far as it's cleared, and a late change puts it in doubt again" {
  play(() => {
    works = open_works()
    change = log_change(works.eli, works.seal, 300)
    _ = log_change(works.eli, works.impeller, 50)
    vouch(works.eli, works.section, [still_right(:original), still_right(:change(change))])
    expect band_of(works) == "Confirmed for every pump"

    late = log_change(works.eli, works.seal, 200)
    expect band_of(works) == "Confirmed up to 199 · Unchecked from 200"
    works.eli.send(Server.changes.withdraw(late, "It was another part."))
    expect band_of(works) == "Confirmed for every pump"
  })
}

test "a revision sets the verdicts aside, but a new number or the same words again don't" {
  play(() => {
    works = open_works()
    revise(works.wren, works.section, typed => {
      typed.part_ids = [copy works.seal, copy works.impeller]
    })

    vouch(works.eli, works.section, [still_right(:original)])
    revise(works.wren, works.section, typed => {
      typed.number = "4.3"
      typed.part_ids = [copy works.impeller, copy works.seal, copy works.seal]
    })

    expect band_of(works) == "Confirmed for every pump"

    match each(0..3) {
      0 => reword(works.wren, works.section, "Tighten to 25 Nm.")
      1 => revise(works.wren, works.section, typed => { typed.title = "Seals" })
      else => revise(works.wren, works.section, typed => { typed.part_ids = [copy works.seal] })
    }

    expect band_of(works) == "Unchecked for every pump"
  })
}

test "only an engineer gives a verdict" {
  play(() => {
    works = open_works()
    for outsider in [invited("Will", :writer).0, invited("Rae").0, signed_in("admin")] {
      expect vouch(outsider, works.section, [still_right(:original)]) fails e
        and e.message == "Only engineers can log changes and give verdicts."
    }
  })
}

test "nobody clears a section that they wrote any revision of, even as an engineer" {
  play(() => {
    works = open_works()
    (both, _) = invited("Bo", :engineer_writer)
    vouch(both, works.section, [still_right(:original)])
    reword(both, works.section, "Tighten to 25 Nm.")
    signed_in("admin").send(Server.people.set_role(works.wren_id, :engineer))
    for writer in [both, copy works.wren] {
      expect vouch(writer, works.section, [still_right(:original)]) fails e
        and e.message == "You wrote this section, so another engineer has to check it."
    }
  })
}

test "a verdict is refused if the section was revised after it was opened, even back again" {
  play(() => {
    works = open_works()
    reword(works.wren, works.section, "Tighten to 25 Nm.")
    reword(works.wren, works.section, "Tighten to 20 Nm.")
    for opened in [1, 2, 4] {
      late = Server.verdicts.check_in(works.section, opened, Seen.of(0), [still_right(:original)])
      expect works.eli.send(late) fails e and e.message.contains("revised after you opened it")
    }

    expect band_of(works) == "Unchecked for every pump"
  })
}

test "an objection takes a note, and so does overturning one" {
  play(() => {
    works = open_works()
    expect vouch(works.eli, works.section, [needs_rewrite(:original, " ")]) fails e
      and e.message == "Original design: add a note that says why."
    vouch(works.eli, works.section, [needs_rewrite(:original, "It's 25 Nm.")])
    expect vouch(works.eli, works.section, [still_right(:original)]) fails e
      and e.message.contains("add a note")
    expect band_of(works) == "Wrong for every pump"
    vouch(works.eli, works.section, [Answer { ..still_right(:original), note: "I misread it." }])
    expect band_of(works) == "Confirmed for every pump"
  })
}

test "a check-in with one bad verdict saves none of them" {
  play(() => {
    works = open_works()
    (unrelated, withdrawn) =
      (log_change(works.eli, works.impeller, 50), log_change(works.eli, works.seal, 60))
    works.eli.send(Server.changes.withdraw(withdrawn, "A typo"))
    subjects: List<Subject> = [:change(unrelated), :change(withdrawn), :change(3), :original]
    for subject in subjects {
      expect vouch(works.eli, works.section, [still_right(:original), still_right(subject)]) fails e
        and e.kind is :invalid
    }

    expect vouch(works.eli, works.section, []) fails e and e.message == "Give at least one verdict."
    expect band_of(works) == "Unchecked for every pump"
  })
}
