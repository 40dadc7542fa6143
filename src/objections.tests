// A warning stays until an engineer answers it, whatever else happens to its section.
import calls { Seen }
import test_tabs { css }
import server/scenarios { TestClient }
import ./changes
import ./helpers {
  band_of, needs_rewrite, objected_works, overturned, reword, still_right, to_do_count, vouch,
}
import ./main { play }
import ./sections
import ./standing

with scenarios

test "an objection outlasts a revision, its part leaving the list, and a withdrawal" {
  play(() => {
    (works, eva) = objected_works()
    match each(0..3) {
      0 => reword(works.wren, works.section, "Tighten to 20 Nm. ")
      1 => helpers.describe_only(works, works.impeller)
      else => eva.send(Server.changes.withdraw(1, "It was never built."))
    }

    expect band_of(works).ends_with("Wrong from 5000")
    vouch(eva, works.section, [still_right(:original)])
    expect band_of(works) == "Confirmed up to 4999 · Wrong from 5000"
  })
}

// Gives the one objection on pump 5000's report: its note, and the small print below that.
fn reason_for_5000(reader: TestClient) -> (Text, Text) {
  tab = reader.open_tab("/pumps/5000")
  [note, small_print] = tab.texts(css(".report[aria-label=Wrong] .objection > *"))
    else panic("the report should have one objection")
  (note, small_print)
}

test "after a stray space, the objection waits for an engineer, who needs a note to clear it"
    with test_tabs {
  play(() => {
    (works, eva) = objected_works()
    reword(works.wren, works.section, "Tighten to 20 Nm. ")
    expect band_of(works) == "Unchecked up to 4999 · Wrong from 5000"
    (note, small_print) = reason_for_5000(works.wren)
    expect note == "It has no spring now."
    expect small_print == "Eli, Mar 1, 2027, 9:00 AM · The section has been revised since"
    expect (to_do_count(works.wren), to_do_count(eva)) == (0, 1)

    expect vouch(eva, works.section, [still_right(:original), still_right(:change(1))]) fails e
      and e.message == "DC-1: add a note that says why."
    expect band_of(works) == "Unchecked up to 4999 · Wrong from 5000"
    vouch(eva, works.section, [still_right(:original), overturned(:change(1))])
    expect band_of(works) == "Confirmed for every pump"
  })
}

test "an objection that's made again on the rewrite goes back to the writer" with test_tabs {
  play(() => {
    (works, eva) = objected_works()
    reword(works.wren, works.section, "Pull the cartridge.")
    vouch(eva, works.section, [
      still_right(:original),
      needs_rewrite(:change(1), "It needs a puller."),
    ])
    expect band_of(works) == "Confirmed up to 4999 · Wrong from 5000"
    (note, small_print) = reason_for_5000(works.wren)
    expect note == "It needs a puller." and small_print == "Eva, Mar 1, 2027, 9:00 AM"
    expect (to_do_count(works.wren), to_do_count(eva)) == (1, 0)
  })
}

test "a change whose part has left the list is checked only until its objection is cleared" {
  play(() => {
    (works, eva) = objected_works()
    helpers.describe_only(works, works.impeller)
    vouch(eva, works.section, [still_right(:original)])
    expect band_of(works) == "Confirmed up to 4999 · Wrong from 5000"

    vouch(eva, works.section, [overturned(:change(1))])
    expect band_of(works) == "Confirmed for every pump"
    expect eva.send(Server.standing.all())[0].wordings[0].checks().map(it => it.label)
      == ["Original design"]
    expect vouch(eva, works.section, [
      each(overturned(:change(1)), needs_rewrite(:change(1), "No.")),
    ]) fails e and e.kind is :invalid

    helpers.describe_only(works, works.seal)
    vouch(eva, works.section, [still_right(:original)])
    expect band_of(works) == "Confirmed up to 4999 · Unchecked from 5000"
  })
}

test "an objection over a withdrawn change is for the writer and the engineers alike"
    with test_tabs {
  play(() => {
    (works, eva) = objected_works()
    eva.send(Server.changes.withdraw(1, "It was never built."))
    expect band_of(works) == "Confirmed up to 4999 · Wrong from 5000"
    (_, small_print) = reason_for_5000(works.wren)
    expect small_print == "Eli, Mar 1, 2027, 9:00 AM · DC-1 was withdrawn"
    expect (to_do_count(works.wren), to_do_count(eva)) == (1, 1)

    tab = works.eli.open_tab("/to-do")
    tab.click("Check in on 4.2")
    expect not tab.screen().contains("who wrote this section")
    tab.click("DC-1: Still right")
    tab.type("Note on DC-1", "The spring is still there.")
    tab.click("Save 1 verdict")
    expect band_of(works) == "Confirmed for every pump"
    expect (to_do_count(works.wren), to_do_count(eva)) == (0, 0)
  })
}

test "an objection to the original design outlasts a revision for every pump" {
  play(() => {
    (works, eva) = objected_works()
    vouch(eva, works.section, [needs_rewrite(:original, "It's 25 Nm."), overturned(:change(1))])
    helpers.describe_only(works, works.impeller)
    expect band_of(works) == "Wrong for every pump"
    expect vouch(eva, works.section, [still_right(:original)]) fails e and e.kind is :invalid
  })
}

test "each screen that gives an objection as a reason says what has happened since" with test_tabs {
  play(() => {
    (works, eva) = objected_works()
    reword(works.wren, works.section, "Pull the cartridge.")
    eva.send(Server.changes.withdraw(1, "It was never built."))
    section = "/sections/{works.section}"
    for (person, address) in [
      (copy works.wren, copy section),
      (copy works.wren, "{section}/revise"),
      (copy works.wren, "/to-do"),
      (copy eva, "{section}/check?revision=2"),
      (copy eva, "/to-do"),
      (copy eva, "/pumps/5000"),
    ] {
      tab = person.open_tab(address)
      expect tab.has_text(
        css(".objection"),
        "The section has been revised since · DC-1 was withdrawn",
      )
      tab.close()
    }
  })
}

// ## Retired sections

const retired_entries = ".report[aria-label=Retired] .two-lines > a"

test "a retired section stays on the report of each pump that it's wrong for" with test_tabs {
  play(() => {
    (works, _) = objected_works()
    works.wren.send(Server.sections.retire(works.section, Seen.of(1), "Moved"))
    tab = works.wren.open_tab("/")
    tab.type("Pump serial number", "5000")
    tab.click("Look up")
    tab.click("See why")
    expect tab.texts(css(".tally dd")) == ["0 of 0", "0 of 0", "0 of 0"]
    expect tab.texts(css(retired_entries)) == ["4.2 Replacing the seal"]
    expect tab.texts(css(".objection p")) == ["It has no spring now."]
    tab.visit("/pumps/4999")
    expect tab.count(css(".report")) == 0
  })
}
