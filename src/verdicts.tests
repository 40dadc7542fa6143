import tasks
import test_tabs { BrowserTab, css }
import server/scenarios { TestClient, becomes_true, kill, start, wait }
import ./account { signed_in }
import ./changes
import ./helpers {
  band_of, log_change, needs_rewrite, only_wording, open_works, revise, reword, still_right,
  unmoved, vouch,
}
import ./history
import ./main { play }
import ./people { invited }
import ./sections
import ./standing

with scenarios

test "a section is confirmed as far as it's cleared, and a late change puts it in doubt again" {
  play(() => {
    works = open_works()
    change = log_change(works.eli, works.seal, 300)
    _ = log_change(works.eli, works.impeller, 50)
    vouch(works.eli, works.section, [still_right(:original), still_right(:change(change))])
    expect band_of(works) == "Confirmed for every pump"

    late = log_change(works.eli, works.seal, 200)
    expect band_of(works) == "Confirmed up to 199 · Unchecked from 200"
    works.eli.send(Server.changes.withdraw(late, "It was another part."))
    expect band_of(works) == "Confirmed for every pump"
  })
}

test "a revision sets the verdicts aside, but a new number or the same words again don't" {
  play(() => {
    works = open_works()
    revise(works.wren, works.section, typed => {
      typed.part_ids = [copy works.seal, copy works.impeller]
    })

    vouch(works.eli, works.section, [still_right(:original)])
    revise(works.wren, works.section, typed => {
      typed.number = "4.3"
      typed.part_ids = [copy works.impeller, copy works.seal, copy works.seal]
    })

    expect band_of(works) == "Confirmed for every pump"

    match each(0..3) {
      0 => reword(works.wren, works.section, "Tighten to 25 Nm.")
      1 => revise(works.wren, works.section, typed => { typed.title = "Seals" })
      else => revise(works.wren, works.section, typed => { typed.part_ids = [copy works.seal] })
    }

    expect band_of(works) == "Unchecked for every pump"
  })
}

test "a part that a revision adds brings its changes with it" {
  play(() => {
    works = open_works()
    _ = log_change(works.eli, works.impeller, 50)
    revise(works.wren, works.section, typed => { typed.part_ids = [copy works.impeller] })
    vouch(works.eli, works.section, [still_right(:original)])
    expect band_of(works) == "Confirmed up to 49 · Unchecked from 50"
  })
}

test "only an engineer gives a verdict" {
  play(() => {
    works = open_works()
    for outsider in [invited("Will", :writer).0, invited("Rae").0, signed_in("admin")] {
      expect vouch(outsider, works.section, [still_right(:original)]) fails e
        and e.message == "Only engineers can log changes and give verdicts."
    }
  })
}

test "nobody clears a section that they wrote any revision of, even as an engineer" {
  play(() => {
    works = open_works()
    (both, _) = invited("Bo", :engineer_writer)
    vouch(both, works.section, [still_right(:original)])
    reword(both, works.section, "Tighten to 25 Nm.")
    signed_in("admin").send(Server.people.set_role(works.wren_id, :engineer))
    for writer in [both, copy works.wren] {
      expect vouch(writer, works.section, [still_right(:original)]) fails e
        and e.message == "You wrote this section, so another engineer has to check it."
    }
  })
}

test "a verdict is refused if the section was revised after it was opened, even back again" {
  play(() => {
    works = open_works()
    reword(works.wren, works.section, "Tighten to 25 Nm.")
    reword(works.wren, works.section, "Tighten to 20 Nm.")
    for opened in [1, 2, 4] {
      late = Server.verdicts.check_in(works.section, 1, unmoved(opened), Seen.of(0), [
        still_right(:original),
      ])
      expect works.eli.send(late) fails e and e.message.contains("revised after you opened it")
    }

    expect band_of(works) == "Unchecked for every pump"
  })
}

test "an objection takes a note, and so does overturning one" {
  play(() => {
    works = open_works()
    expect vouch(works.eli, works.section, [needs_rewrite(:original, " ")]) fails e
      and e.message == "Original design: add a note that says why."
    vouch(works.eli, works.section, [needs_rewrite(:original, "It's 25 Nm.")])
    expect vouch(works.eli, works.section, [still_right(:original)]) fails e
      and e.message.contains("add a note")
    expect band_of(works) == "Wrong for every pump"
    vouch(works.eli, works.section, [Answer { ..still_right(:original), note: "I misread it." }])
    expect band_of(works) == "Confirmed for every pump"
  })
}

test "a check-in with one bad verdict saves none of them" {
  play(() => {
    works = open_works()
    (unrelated, withdrawn) =
      (log_change(works.eli, works.impeller, 50), log_change(works.eli, works.seal, 60))
    works.eli.send(Server.changes.withdraw(withdrawn, "A typo"))
    subjects: List<Subject> = [:change(unrelated), :change(withdrawn), :change(3), :original]
    for subject in subjects {
      expect vouch(works.eli, works.section, [still_right(:original), still_right(subject)]) fails e
        and e.kind is :invalid
    }

    expect vouch(works.eli, works.section, []) fails e and e.message == "Give at least one verdict."
    expect band_of(works) == "Unchecked for every pump"
  })
}

// ## Through the page

fn open_check_in(engineer: TestClient, id: Str) -> BrowserTab {
  tab = engineer.open_tab("/sections/{id}")
  tab.click("Check in")
  tab
}

test "an engineer objects to one change, skips another and clears the rest" with test_tabs {
  play(() => {
    works = open_works()
    for serial in [300, 200, 100] { _ = log_change(works.eli, works.seal, serial) }
    tab = open_check_in(works.eli, works.section)
    tab.click("DC-1: Needs a rewrite")
    tab.type("Note on DC-1", "It's 25 Nm now.")
    tab.click("Mark the rest still right")
    tab.click("DC-2: Still right")
    tab.click("Save 3 verdicts")
    expect tab.is_visible("Confirmed up to 199 · Unchecked from 200 to 299 · Wrong from 300")
    expect tab.is_visible("It's 25 Nm now.")

    // An objection isn't one of "the rest".
    tab.click("Check in")
    tab.click("Mark the rest still right")
    tab.click("Save 1 verdict")
    expect tab.is_visible("Confirmed up to 299 · Wrong from 300")
  })
}

test "a section's writer isn't offered a check-in, and is told why if they go there"
    with test_tabs {
  play(() => {
    works = open_works()
    (both, _) = invited("Bo", :engineer_writer)
    reword(both, works.section, "Tighten to 25 Nm.")
    for (person, why) in [(both, "You wrote this section"), (invited("Rae").0, "Only engineers")] {
      tab = person.open_tab("/sections/{works.section}")
      expect not tab.is_visible("Check in")
      tab.visit("/sections/{works.section}/check?revision=2")
      expect tab.has_text(css(".alert"), why) and not tab.is_visible("Your verdicts")
    }
  })
}

test "a revision doesn't slip under an open check-in, which has to be answered again"
    with test_tabs {
  play(() => {
    works = open_works()
    vouch(works.eli, works.section, [needs_rewrite(:original, "It's 25 Nm.")])
    tab = open_check_in(works.eli, works.section)
    tab.click("Original design: Still right")
    tab.type("Note on Original design", "I tried it.")
    reword(works.wren, works.section, "Tighten to 25 Nm.")
    expect becomes_true(15s, () => tab.is_disabled("Save 1 verdict"))
    expect tab.is_visible("Tighten to 20 Nm.")

    tab.click("Read revision 2")
    expect tab.is_visible("Tighten to 25 Nm.") and tab.is_disabled("Save 0 verdicts")
    expect tab.has_text(css(".objection"), "The section has been revised since")
    tab.click("Edits since revision 1")
    expect tab.has_text(css("ins"), "25")
    tab.click("Original design: Still right")
    expect tab.value("Note on Original design") == "I tried it."
    tab.click("Save 1 verdict")
    expect band_of(works) == "Confirmed for every pump"
  })
}

test "taking a part off a section doesn't hide the objection to it from the next engineer"
    with test_tabs {
  play(() => {
    works = open_works()
    revise(works.wren, works.section, typed => { typed.part_ids.push(works.impeller) })
    change = log_change(works.eli, works.impeller, 300)
    vouch(works.eli, works.section, [
      still_right(:original),
      needs_rewrite(:change(change), "That torque cracks the new impeller."),
    ])

    revise(works.wren, works.section, typed => { typed.part_ids = [copy works.seal] })
    tab = open_check_in(invited("Eva", :engineer).0, works.section)
    expect tab.texts(css(".objection p")) == ["That torque cracks the new impeller."]
  })
}

test "a colleague's verdict that arrives on an open check-in stops it once" with test_tabs {
  play(() => {
    works = open_works()
    tab = open_check_in(works.eli, works.section)
    tab.click("Original design: Still right")
    tab.type("Note on Original design", "I tried it.")
    vouch(invited("Eva", :engineer).0, works.section, [needs_rewrite(:original, "It's 25 Nm.")])
    wait(15s)
    expect tab.is_visible("It's 25 Nm.")
    tab.click("Save 1 verdict")
    expect band_of(works) == "Wrong for every pump"
    tab.click("Save 1 verdict")
    expect band_of(works) == "Confirmed for every pump"
  })
}

test "a verdict that a revision overtakes on its way is refused, and says so" with test_tabs {
  play(() => {
    works = open_works()
    tab = open_check_in(works.eli, works.section)
    tab.click("Original design: Still right")
    tab.set_network(:late_request(2s))
    tab.click("Save 1 verdict")
    reword(works.wren, works.section, "Tighten to 200 Nm.")
    expect becomes_true(15s, () => tab.has_text(css("body"), "so nothing was saved"))
    expect band_of(works) == "Unchecked for every pump"
  })
}

test "a link to a revision that's yet to be written takes no verdicts for it" with test_tabs {
  play(() => {
    works = open_works()
    tab = works.eli.open_tab("/sections/{works.section}/check?revision=2")
    expect not tab.is_visible("Original design: Still right")
    expect tab.has_text(css(".alert"), "There's no revision 2")
    reword(works.wren, works.section, "Hit it.")
    expect becomes_true(15s, () => tab.is_visible("Hit it."))
    expect tab.is_disabled("Save 0 verdicts")
  })
}

test "a check-in is on one wording, and has to be opened again if another is revised"
    with test_tabs {
  play(() => {
    (works, eva) = helpers.split_works()
    tab = eva.open_tab("/sections/{works.section}")
    tab.click("Check in: Pumps from 5000")
    tab.click("DC-1: Needs a rewrite")
    tab.type("Note on DC-1", "It's 36 Nm.")
    reword(works.wren, works.section, "Tighten to 21 Nm.")
    expect becomes_true(15s, () => tab.is_disabled("Save 1 verdict"))
    expect tab.has_text(css(".alert"), "revised after you opened it")

    tab.click("Read revision 2 again")
    expect tab.texts(css(".manual-page p")) == ["Tighten to 35 Nm."]
    expect tab.is_disabled("Save 0 verdicts")
    tab.click("DC-1: Needs a rewrite")
    tab.click("Save 1 verdict")
    expect band_of(works) == "Unchecked up to 4999 · Wrong from 5000"
  })
}

test "a check-in compares with, and recalls, only what was checked for its own pumps"
    with test_tabs {
  play(() => {
    (works, eva) = helpers.objected_works()
    helpers.start_wording(works.wren, works.section, 5000, "Tighten to 35 Nm.")
    vouch(eva, works.section, [needs_rewrite(:original, "It's 21 Nm.")])
    reword(works.wren, works.section, "Tighten to 21 Nm.")
    vouch(eva, works.section, [helpers.overturned(:original)])
    reword(works.wren, works.section, "Tighten to 36 Nm.", pump: 5000)
    tab = eva.open_tab("/sections/{works.section}/check?revision=4&from=5000")
    expect tab.is_visible("Edits since revision 1")
    expect tab.texts(css(".verdict p")) == ["It has no spring now."]
    expect tab.has_text(css("form"), "“Still right” on an earlier revision")
  })
}

test "a link to a wording that's yet to be started takes no verdicts for it" with test_tabs {
  play(() => {
    (works, eva) = helpers.objected_works()
    tab = eva.open_tab("/sections/{works.section}/check?revision=1&from=5000")
    expect tab.has_text(css(".alert"), "There's no such wording") and tab.count(css("form")) == 0
    helpers.start_wording(works.wren, works.section, 5000, "Tighten to 35 Nm.")
    expect becomes_true(15s, () => tab.is_visible("Read revision 2"))
    expect tab.count(css("form")) == 0
  })
}

type LinkedRevision = Int where 0 <= it <= 3
type Move = open(LinkedRevision) | choose | revise | read_the_latest | reload

test "however a check-in is reached, a verdict is saved on the words that it was chosen beside" (
  first: LinkedRevision,
  moves: [Move; 6],
) with test_tabs {
  set_time_limit(5m)
  play(() => {
    works = open_works()
    tab = works.eli.open_tab("/sections/{works.section}/check?revision={first}")
    (choice, link) = ("Original design: Still right", css("a", showing: "Read revision"))
    var chosen_beside = List<Text>()
    for i, move in moves {
      match move {
        :open(revision) => tab.visit("/sections/{works.section}/check?revision={revision}")
        :choose => if tab.is_visible(choice) and tab.attribute(choice, "aria-pressed") != "true" {
          tab.click(choice)
          chosen_beside = tab.texts(css(".manual-page p"))
        }
        :revise => reword(works.wren, works.section, "Wording {i}")
        :read_the_latest => if tab.count(link) == 1 { tab.click(link) }
        :reload => tab.reload()
      }

      wait(2s)
    }

    if tab.is_visible("Save 1 verdict") and tab.is_enabled("Save 1 verdict") {
      tab.click("Save 1 verdict")
      revisions = works.eli.send(Server.history.of_section(works.section)).revisions
      vouched_for = revisions.filter(it => not it.verdicts.is_empty()).map(it => it.text)
      expect vouched_for == chosen_beside
    }
  })
}

test "every link to a check-in opens the latest revision, and its writer gets none" with test_tabs {
  play(() => {
    works = open_works()
    (both, _) = invited("Bo", :engineer_writer)
    _ = log_change(works.eli, works.seal, 100)
    reword(both, works.section, "Tighten to 25 Nm.")
    address: Text = each("/to-do", "/changes/1", "/sections/{works.section}")
    link = css("a", text: "Check in")
    expect both.open_tab(address).count(link) == 0
    tab = works.eli.open_tab(address)
    tab.click(link)
    expect tab.texts(css(".manual-page p")) == ["Tighten to 25 Nm."]
  })
}

test "a verdict is saved once, whatever the network does" with test_tabs {
  play(() => {
    works = open_works()
    tab = open_check_in(works.eli, works.section)
    tab.click("Original design: Still right")
    tab.set_network(each(:lost_request(1), :lost_reply(1), :repeat(5s)))
    tab.click("Save 1 verdict")
    wait(45s)
    expect tab.count(css(".past-verdict")) == 1
  })
}

// ## At the same moment

test "of two engineers who check in at once, one is asked to read the other's verdict" {
  play(() => {
    works = open_works()
    engineers = [copy works.eli, invited("Eva", :engineer).0]
    answers = [still_right(:original), needs_rewrite(:original, "It's 25 Nm.")]
    simulate(only: [], () => {
      saved = tasks.map_index(2, i => {
        call = Server.verdicts.check_in(works.section, 1, unmoved(1), Seen.of(0), [copy answers[i]])
        engineers[i].post_call(call).status() < 300
      })

      expect saved[0] != saved[1]
      expect band_of(works)
        == if saved[0] { "Confirmed for every pump" } else { "Wrong for every pump" }
    })
  })
}

test "a check-in that races a revision lands on the words that were read, or not at all" {
  play(() => {
    works = open_works()
    checking =
      Server.verdicts.check_in(works.section, 1, unmoved(1), Seen.of(0), [still_right(:original)])
    revising = Server.sections.revise(works.section, only_wording, helpers.rewording(works), "")
    simulate(only: [], () => {
      saved = tasks.map_index(2, i => {
        reply = if i == 0 { works.eli.post_call(checking) } else { works.wren.post_call(revising) }
        reply.status() < 300
      })

      past = works.eli.send(Server.history.of_section(works.section))
      expect past.revisions.map(it => it.verdicts.size) == [if saved[0] { 1 } else { 0 }, 0]
      expect band_of(works) == "Unchecked for every pump"
    })
  })
}

test "a check-in is saved whole and once, even if the server crashes or its disk fails" {
  set_time_limit(5m)
  play(() => {
    works = open_works()
    change = log_change(works.eli, works.seal, 100)
    call = Server.verdicts.check_in(works.section, 1, unmoved(1), Seen.of(0), [
      still_right(:original),
      needs_rewrite(:change(change), "No."),
    ])
    same_call = works.eli.with_header("idempotency-key", "check-in")
    _ = simulate(() => same_call.post_call(call))
    same_call.send(call)
    kill()
    start([])
    expect band_of(works) == "Confirmed up to 99 · Wrong from 100"
    expect works.eli.send(Server.standing.all())[0].verdict_count == 2
  })
}
