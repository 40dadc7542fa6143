// Correcting where a wording begins.
import calls { Seen }
import tasks
import test_tabs { BrowserTab, css }
import server/scenarios
import ../share/bands { last_serial }
import ./account { signed_in }
import ./change_log
import ./helpers {
  Works, band_of, log_change, mistyped_works, neighbors, page_of, reword, start_wording,
}
import ./history
import ./main { play }
import ./people { invited }
import ./sections
import ./standing

with scenarios

fn texts_for(works: Works, serials: [Serial]) -> List<Text> {
  serials.map(it => page_of(works, it).text)
}

fn deeds_of(works: Works) -> List<records.Deed> {
  works.eli.send(Server.history.of_section(works.section)).events.map(it => copy it.deed)
}

test "a move gives the pumps in between their old words back, and is in the history"
    with test_tabs {
  play(() => {
    (works, _) = mistyped_works()
    expect band_of(works) == "Confirmed up to 499 · Unchecked from 500 to 4999 · Wrong from 5000"
    scenarios.wait(1h)
    helpers.move(works.wren, works.section, 500, 5000)
    tab = works.eli.open_tab("/sections/{works.section}")
    expect tab.is_visible("Confirmed up to 4999 · Wrong from 5000")
    expect tab.attribute(css(".band .wording-start"), "data-tip") == "A new wording begins at 5000"
    expect tab.texts(css(".history .two-lines > *")) == [
      "Moved a wording's first serial from 500 to 5000: Typo",
      "Wren, Mar 1, 2027, 10:00 AM",
      "Revision 2",
      "Wren, Mar 1, 2027, 9:00 AM",
      "Revision 1",
      "Wren, Mar 1, 2027, 9:00 AM",
    ]

    expect tab.texts(css(".history .badge")) == ["From serial 500", "From serial 1"]
    for (serial, range, text) in [
      (500, "Pumps 1 to 4999 · Revision 1", "Tighten to 20 Nm."),
      (4999, "Pumps 1 to 4999 · Revision 1", "Tighten to 20 Nm."),
      (5000, "Pumps from 5000 · Revision 2", "Tighten to 35 Nm."),
    ] {
      tab.visit("/pumps/{serial}/manual")
      expect tab.is_visible(range) and tab.texts(css(".manual-page")) == [Text(text)]
    }
  })
}

test "revisions after a move are written for the new ranges, and compared with the right words" {
  play(() => {
    (works, _) = mistyped_works()
    helpers.move(works.wren, works.section, 500, 5000)
    reword(works.wren, works.section, "36 Nm", pump: 5000)
    start_wording(works.wren, works.section, 2000, "25 Nm")
    expect texts_for(works, [500, 2000, 5000]) == ["Tighten to 20 Nm.", "25 Nm", "36 Nm"]

    // A new wording can start where the moved one did, and be moved by itself.
    start_wording(works.wren, works.section, 500, "22 Nm")
    helpers.move(works.wren, works.section, 500, 600)
    helpers.move(works.wren, works.section, 5000, 6000)
    expect texts_for(works, [599, 600, 5999, 6000])
      == ["Tighten to 20 Nm.", "22 Nm", "25 Nm", "36 Nm"]
    revisions = works.eli.send(Server.history.of_section(works.section)).revisions
    expect revisions.map(it => Int(it.first_serial)) == [1, 500, 5000, 2000, 500]
    expect revisions.map(it => it.written_from else 0) == [0, 1, 2, 1, 1]
  })
}

test "a wording moves anywhere that leaves it and the one before it a pump" {
  play(() => {
    (works, _) = mistyped_works()
    id = helpers.add_section(works.wren, "6.1", "The impeller", [copy works.impeller])
    reword(works.wren, id, "A")
    start_wording(works.wren, id, 3000, "B")
    start_wording(works.wren, id, 6000, "C")
    change = log_change(works.eli, works.impeller, 2500)
    expect works.eli.send(Server.change_log.one(change)).change.wordings.size == 3
    for to in [1, 6000, 6001] {
      expect helpers.move(works.wren, id, 3000, to) fails e
        and e.message == "Both wordings have to keep a pump, so enter a serial from 2 to 5999."
    }

    expect helpers.move(works.wren, id, 3000, 3000) fails e
      and e.message == "This wording already begins at 3000."
    helpers.move(works.wren, id, 3000, 2000)
    expect texts_for(works, [1999, 2000]) == ["A", "B"]
    expect works.eli.send(Server.change_log.one(change)).change.wordings.map(it => it.pumps.label())
      == ["Pumps 2000 to 5999", "Pumps from 6000"]

    for (pump, to, texts) in [(3000, 2, "AB"), (3000, 5999, "AB"), (6000, last_serial, "BC")] {
      helpers.move(works.wren, id, pump, to)
      expect texts_for(works, [to - 1, to]).join("") == texts
      expect works.eli.send(Server.standing.all())[1].describe() == "Unchecked for every pump"
    }
  })
}

test "only a writer or an admin moves a later wording, of a section that isn't retired" {
  play(() => {
    (works, _) = mistyped_works()
    expect helpers.move(works.wren, works.section, 1, 100) fails e
      and e.message == "The first wording always begins at serial 1."
    for person in [copy works.eli, invited("Rae").0] {
      expect helpers.move(person, works.section, 500, 5000) fails e and e.kind is :forbidden
    }

    works.wren.send(Server.sections.retire(works.section, Seen.of(2), "Gone"))
    expect helpers.move(works.wren, works.section, 500, 5000) fails e
      and e.message == "This section has been retired. Restore it first."
    works.wren.send(Server.sections.restore(works.section, Seen.of(2)))
    expect deeds_of(works) == [:retired("Gone"), :restored]

    reason = "泵".repeat(300)
    helpers.move(signed_in("admin"), works.section, 500, 5000, reason: reason)
    expect deeds_of(works).last() == :moved(500, 5000, reason)
    expect works.eli.send(Server.history.of_section(works.section)).writers == ["Wren"]
  })
}

test "a move is refused if either range has changed, but not if only words have" {
  play(() => {
    (works, _) = mistyped_works()
    (earlier, later) = neighbors(works.wren, works.section, 500)
    moving = Server.moves.move(works.section, earlier, later, 5000, "Typo")
    (will, _) = invited("Will", :writer)
    match each(0..5) {
      0 => start_wording(will, works.section, 8000, "40 Nm")
      1 => start_wording(will, works.section, 100, "40 Nm")
      2 => helpers.move(will, works.section, 500, 600)
      3 => {
        helpers.move(will, works.section, 500, 600)
        helpers.move(will, works.section, 600, 500)
      }
      else => {
        reword(will, works.section, "40 Nm", pump: 500)
        works.wren.send(moving)
        expect texts_for(works, [4999, 5000]) == ["Tighten to 20 Nm.", "40 Nm"]
        return
      }
    }

    expect works.wren.send(moving) fails e and e.message.contains("changed after you opened")
  })
}

// ## The form

// Wren opens the form for the wording from 500, and fills it in.
fn filled_form(works: Works) -> BrowserTab {
  tab = works.wren.open_tab("/sections/{works.section}")
  tab.click("Move first serial: Pumps from 500")
  tab.type("New first serial", "5000")
  tab.type("Reason", "Typo")
  tab
}

test "only a writer is offered a move, for a later wording of a section that isn't retired"
    with test_tabs {
  play(() => {
    (works, _) = mistyped_works()
    (address, offers) = ("/sections/{works.section}", css(".wording button"))
    for person in [copy works.eli, invited("Rae").0] {
      expect person.open_tab(address).count(offers) == 0
    }

    tab = works.wren.open_tab(address)
    expect tab.name_of(offers) == "Move first serial: Pumps from 500"
    works.wren.send(Server.sections.retire(works.section, Seen.of(2), "Gone"))
    tab.reload()
    expect tab.count(offers) == 0
  })
}

test "the form says why a move is refused, keeps what was typed, and then makes it" with test_tabs {
  play(() => {
    (works, _) = mistyped_works()
    tab = filled_form(works)
    for (serial, reason, why) in [
      ("1", Text("Typo"), "Both wordings have to keep a pump"),
      ("500", Text("Typo"), "already begins at 500"),
      ("1000000000000", Text("Typo"), "Enter a serial number"),
      ("5000", Text(" "), "Say why"),
      ("5000", "x".repeat(301), "Say why"),
    ] {
      tab.type("New first serial", serial)
      tab.type("Reason", reason)
      tab.click("Move it")
      expect tab.has_text(css("dialog .field-error"), why)
      expect tab.value("New first serial") == serial and tab.value("Reason") == reason
    }

    expect deeds_of(works).is_empty()
    tab.type("Reason", "Typo")
    tab.set_network(each(:ok, :lost_reply(1)))
    tab.click("Move it")
    expect scenarios.becomes_true(1m, () => not tab.is_visible("Move it"))
    expect tab.texts(css(".wording h2")) == ["Pumps 1 to 4999", "Pumps from 5000"]
    expect deeds_of(works) == [:moved(500, 5000, "Typo")]
  })
}

test "a move is refused if a range changes while its form is open, until the writer carries on"
    with test_tabs {
  play(() => {
    (works, _) = mistyped_works()
    tab = filled_form(works)
    (will, _) = invited("Will", :writer)
    is_moved = each(false, true)
    if is_moved {
      helpers.move(will, works.section, 500, 600)
    } else {
      start_wording(will, works.section, 8000, "40 Nm")
    }

    if each(false, true) { scenarios.wait(15s) }
    for _ in 0..2 {
      tab.click("Move it")
      expect tab.has_text(css("dialog"), "changed after you opened the form")
      expect (tab.value("New first serial"), tab.value("Reason")) == ("5000", "Typo")
    }

    expect texts_for(works, [4999]) == ["Tighten to 35 Nm."]
    scenarios.wait(15s)
    tab.click("Carry on with the new ranges")
    tab.click("Move it")
    expect deeds_of(works).last() == :moved(if is_moved { 600 } else { 500 }, 5000, "Typo")
  })
}

test "a move is refused if the section is retired while its form is open" with test_tabs {
  play(() => {
    (works, _) = mistyped_works()
    tab = filled_form(works)
    works.wren.send(Server.sections.retire(works.section, Seen.of(2), "Gone"))
    scenarios.wait(15s)
    tab.click("Move it")
    expect tab.has_text(css("dialog"), "has been retired")
    expect (tab.value("New first serial"), tab.value("Reason")) == ("5000", "Typo")
  })
}

// ## The editor

test "a save is refused if the wording was moved while it was open, and what was typed is kept"
    with test_tabs {
  play(() => {
    (works, _) = mistyped_works()
    (range, saved) = each(
      ("Pumps 1 to 499", ["50 Nm", "Tighten to 35 Nm."]),
      ("Pumps from 500", ["Tighten to 20 Nm.", "50 Nm"]),
    )
    tab = invited("Will", :writer).0.open_tab("/sections/{works.section}")
    tab.click("Revise: {range}")
    tab.type("Text", "50 Nm")
    helpers.move(works.wren, works.section, 500, 5000)
    if each(false, true) { scenarios.wait(15s) }
    if each(false, true) { tab.reload() }
    for _ in 0..2 {
      tab.click("Save the section")
      expect tab.has_text(css("form"), "range changed after you opened it")
      expect tab.value("Text") == "50 Nm"
    }

    expect works.eli.send(Server.standing.all())[0].revision == 2
    scenarios.wait(15s)
    tab.click(css(".moved a"))
    tab.click("Save the section")
    expect tab.texts(css(".manual-page p")) == saved.map(it => Text(it))
    expect tab.texts(css(".wording h2")) == ["Pumps 1 to 4999", "Pumps from 5000"]
  })
}

test "what's typed for a wording isn't saved on, or shown in, one that has taken its range"
    with test_tabs {
  play(() => {
    (works, _) = mistyped_works()
    tab = invited("Will", :writer).0.open_tab("/sections/{works.section}")
    tab.click("Revise: Pumps from 500")
    tab.type("Text", "50 Nm")
    helpers.move(works.wren, works.section, 500, 200)
    start_wording(works.wren, works.section, 500, "40 Nm")
    scenarios.wait(15s)
    tab.click("Save the section")
    expect tab.has_text(css("form"), "range changed after you opened it")
    for (range, text) in [("Pumps from 500", "40 Nm"), ("Pumps 200 to 499", "50 Nm")] {
      tab.visit("/sections/{works.section}")
      tab.click("Revise: {range}")
      expect tab.value("Text") == text
    }
  })
}

// ## At the same moment

test "of two writers who move a wording's two ends past each other at once, one is refused" {
  play(() => {
    (works, _) = mistyped_works()
    start_wording(works.wren, works.section, 8000, "40 Nm")
    writers = [copy works.wren, invited("Will", :writer).0]
    calls_made = [(500, 7000), (8000, 1000)].map(((from, to)) => {
      (earlier, later) = neighbors(works.wren, works.section, from)
      Server.moves.move(works.section, earlier, later, to, "Typo")
    })

    simulate(only: [], () => {
      saved = tasks.map_index(2, i => writers[i].post_call(calls_made[i]).status() < 300)
      expect saved[0] != saved[1] and deeds_of(works).size == 1
      expect works.eli.send(Server.standing.all())[0].wordings.map(it => Int(it.pumps.first))
        == if saved[0] { [1, 7000, 8000] } else { [1, 500, 1000] }
    })
  })
}
