import json
import tasks
import test_tabs { css }
import server/scenarios
import ./helpers { add_section, only_wording, open_works, reword, unmoved }
import ./history
import ./main { play }
import ./parts { PartDetails }
import ./people { invited }
import ./standing
import ./verdicts

with scenarios

test "a section's number has to be free, and its parts have to exist" {
  play(() => {
    works = open_works()
    expect add_section(works.wren, "4.2", "Priming", [copy works.seal]) fails e
      and e.message == "Another section has that number."
    expect add_section(works.wren, "5", "Priming", ["made-up"]) fails e
      and e.message == "There's no such part."
    other = add_section(works.wren, "42", "Priming", [copy works.seal])
    expect helpers.revise(works.wren, other, typed => { typed.number = "4.2 " }) fails e
      and e.message == "Another section has that number."
  })
}

test "a stray space doesn't put a section or a part out of order" {
  play(() => {
    works = open_works()
    _ = add_section(works.wren, " 9", "Storage", [copy works.seal])
    other = add_section(works.wren, "1", "Disposal", [copy works.seal])
    helpers.revise(works.wren, other, typed => { typed.number = "\u{a0}10 " })
    expect works.wren.send(Server.standing.all()).map(it => it.number) == ["4.2", "9", "10"]

    _ = works.wren.send(Server.parts.add(PartDetails { code: " VC-1", name: " Volute" }))
    expect works.wren.send(Server.parts.list()).map(it => "{it.name}/{it.code}")
      == ["Impeller/IM-110", "Seal/MS-200", "Volute/VC-1"]
  })
}

test "engineers and readers can't add or revise a section" {
  play(() => {
    works = open_works()
    for outsider in [copy works.eli, invited("Rae").0] {
      expect add_section(outsider, "5", "Priming", [copy works.seal]) fails e
        and e.kind is :forbidden
      expect reword(outsider, works.section, "Hit it.") fails e
        and e.message == "Only writers can change the manual's sections."
    }
  })
}

test "a revision from a screen that's out of date doesn't overwrite another writer's" {
  play(() => {
    works = open_works()
    seen = works.wren.send(Server.sections.details(works.section, 1, 0))
    reword(invited("Will", :writer).0, works.section, "Tighten to 25 Nm.")
    late = Edit.of(seen, Rewrite {
      details: SectionDetails { ..seen.details, text: "Tighten to 30 Nm." },
    })

    expect works.wren.send(Server.sections.revise(works.section, only_wording, late, "")) fails e
      and e.code == "changed_elsewhere"
    expect works.wren.send(Server.sections.details(works.section, 1, 0)).details.text
      == "Tighten to 25 Nm."
  })
}

test "only a writer who has seen a section retires it, and then it takes no more work" {
  play(() => {
    works = open_works()
    reword(works.wren, works.section, "Tighten to 25 Nm.")
    expect works.wren.send(Server.sections.retire(works.section, Seen.of(1), "Moved")) fails e
      and e.code == "changed_elsewhere"
    retiring = Server.sections.retire(works.section, Seen.of(2), "Moved")
    expect works.eli.send(retiring) fails e and e.kind is :forbidden
    works.wren.send(retiring)
    expect works.wren.send(retiring) fails e
      and e.message == "This section has already been retired."

    late = Server.verdicts.check_in(works.section, 1, unmoved(2), Seen.of(0), [
      helpers.still_right(:original),
    ])
    expect works.eli.send(late) fails e and e.message == "This section has been retired."
    expect reword(works.wren, works.section, "Hit it.") fails e and e.message.contains("retired")
  })
}

test "retiring takes a reason, of up to 300 characters" {
  play(() => {
    works = open_works()
    for (reason, is_accepted) in [
      ("", false),
      (" ", false),
      ("泵".repeat(301), false),
      ("泵".repeat(300), true),
    ] {
      body = json.fill(`{"id": ?, "revision": 1, "reason": ?}`, works.section, reason)
      expect (works.wren.post("/_calls/sections/retire", body).status() < 300) == is_accepted
      expect works.wren.send(Server.standing.all()).is_empty() == is_accepted
    }
  })
}

test "of two writers who retire a section at once, or restore it, the history has one" {
  play(() => {
    works = open_works()
    writers = [copy works.wren, invited("Will", :writer).0]
    simulate(only: [], () => {
      saved = tasks.map_index(2, i => {
        writers[i].post_call(Server.sections.retire(works.section, Seen.of(1), "Reason {i}"))
            .status()
          < 300
      })

      expect saved[0] != saved[1]
      _ = tasks.map_index(
        2,
        i => writers[i].post_call(Server.sections.restore(works.section, Seen.of(1))).status(),
      )
      events = works.eli.send(Server.history.of_section(works.section)).events
      expect events.map(it => it.deed)
        == [:retired(if saved[0] { "Reason 0" } else { "Reason 1" }), :restored]
      expect events[0].writer == if saved[0] { "Wren" } else { "Will" }
    })
  })
}

// ## Through the page

test "a writer adds a section, with one listed part and one new one" with test_tabs {
  play(() => {
    tab = open_works().wren.open_tab("/")
    tab.click("Add a section")
    tab.type("Number", "3")
    tab.type("Title", "Priming")
    tab.type("Text", "Fill the casing.")
    tab.click("Add the section")
    expect tab.has_text(css("form"), "Choose at least one part")

    tab.type("Parts that it describes", "im-1")
    tab.click("Impeller (IM-110)")
    tab.click("List a new part")
    tab.type("Part number", "VC-100")
    tab.type("Part name", "Casing")
    tab.click("Save")
    tab.click("Add the section")
    expect tab.is_visible("3 Priming") and tab.is_visible("Unchecked for every pump")
    expect tab.texts(css(".manual-page .badge")) == ["Impeller (IM-110)", "Casing (VC-100)"]
  })
}

test "a writer rewrites a section beside the objection to it, which stands until it's answered"
    with test_tabs {
  play(() => {
    works = helpers.busy_works()
    expect not works.eli.open_tab("/sections/{works.section}").is_visible("Revise")
    tab = works.wren.open_tab("/sections/{works.section}")
    tab.click("Revise")
    expect tab.texts(css("aside strong")) == ["Seal (MS-200): Cartridge type"]
    tab.type("Text", "Pull the cartridge.")
    tab.type("What you changed, for the engineers (optional)", "No spring")
    tab.click("Save the section")
    expect tab.is_visible("Revision 2: No spring")
    expect tab.is_visible("Unchecked up to 500 · Wrong from 501")
  })
}

test "a note with no revision to go on is refused, and stays in its field" with test_tabs {
  play(() => {
    works = open_works()
    tab = works.wren.open_tab("/sections/{works.section}/revise")
    note = "What you changed, for the engineers (optional)"
    tab.type("Number", "5")
    tab.type(note, "20 Nm is right: see drawing 12.")
    tab.click("Save the section")
    expect tab.has_text(css("body"), "A note is only saved with")
    expect tab.value(note) == "20 Nm is right: see drawing 12."
    tab.type(note, "")
    tab.click("Save the section")
    expect tab.is_visible("5 Replacing the seal")
  })
}

test "a number that's taken is refused at its field, in either editor" with test_tabs {
  play(() => {
    works = open_works()
    _ = add_section(works.wren, "5", "Priming", [copy works.seal])
    tab = works.wren.open_tab("/sections/{works.section}/revise")
    is_new = each(false, true)
    if is_new {
      tab.visit("/new-section")
      tab.type("Title", "Storage")
      tab.type("Text", "Drain it.")
      tab.type("Parts that it describes", "im-1")
      tab.click("Impeller (IM-110)")
    }

    tab.type("Number", "5")
    tab.click(if is_new { "Add the section" } else { "Save the section" })
    expect tab.texts(css(".number-and-title .field-error")) == ["Another section has that number."]
  })
}

test "a section can't be left with no parts" with test_tabs {
  play(() => {
    works = open_works()
    tab = works.wren.open_tab("/sections/{works.section}/revise")
    tab.click(css(".chip-remove"))
    tab.click("Save the section")
    expect tab.has_text(css("form"), "Choose at least one part")
  })
}

test "a retired section leaves the board, and comes back with the changes that it missed"
    with test_tabs {
  play(() => {
    works = open_works()
    helpers.vouch(works.eli, works.section, [helpers.still_right(:original)])
    tab = works.wren.open_tab("/sections/{works.section}")
    tab.click("Retire")
    tab.type("Reason", "Moved")
    tab.click("Retire it")
    _ = helpers.log_change(works.eli, works.seal, 100)
    tab.click("Board")
    expect tab.count(css(".band")) == 0
    tab.click("1 retired section")
    tab.click("4.2 Replacing the seal")
    expect not tab.is_visible("Revise")
    tab.click("Restore")
    expect tab.is_visible("Confirmed up to 99 · Unchecked from 100")
  })
}

test "an engineer who follows a link to the editor is told before they type" with test_tabs {
  play(() => {
    works = open_works()
    tab = works.eli.open_tab("/")
    expect not tab.is_visible("Add a section")
    tab.visit(each("/new-section", "/sections/{works.section}/revise"))
    expect tab.has_text(css(".alert"), "Only writers") and tab.count(css("form")) == 0
  })
}

test "a revision that arrives while a reason is being typed stops the retiring once"
    with test_tabs {
  play(() => {
    works = open_works()
    tab = works.wren.open_tab("/sections/{works.section}")
    tab.click("Retire")
    tab.type("Reason", "Moved")
    reword(invited("Will", :writer).0, works.section, "Tighten to 25 Nm.")
    scenarios.wait(15s)
    tab.click("Retire it")
    expect works.wren.send(Server.standing.retired()).is_empty()
    tab.click("Retire it")
    expect tab.is_visible("Retired: Moved")
  })
}

// ## Wordings

const from_field = "Start a new wording from serial (optional)"

test "a writer starts a wording from the serial that the editor suggests" with test_tabs {
  play(() => {
    (works, _) = helpers.objected_works()
    tab = works.wren.open_tab("/sections/{works.section}")
    tab.click("Revise")
    expect tab.texts(css(".new-wording button")) == ["Start from 5000"]
    tab.click("Start from 5000")
    tab.type("Text", "Tighten to 35 Nm.")

    // If only the words came back, saving would give them to the old pumps too.
    if each(false, true) { tab.reload() }
    expect tab.value(from_field) == "5000"
    tab.click("Start the wording")
    expect tab.is_visible("Confirmed up to 4999 · Wrong from 5000")
    expect tab.texts(css(".manual-page p")) == ["Tighten to 20 Nm.", "Tighten to 35 Nm."]
    expect tab.has_text(css(".objection"), "The section has been revised since")

    tab.click("Revise: Pumps 1 to 4999")
    expect (tab.value("Text"), tab.value(from_field)) == ("Tighten to 20 Nm.", "")
    expect tab.count(css("aside")) == 0 and tab.count(css(".new-wording button")) == 0
  })
}

test "the editor suggests each serial once, and only where a wording can start" with test_tabs {
  play(() => {
    (works, _) = helpers.split_works()
    changes = [7000, 2000, 6000, 7000].map(it => helpers.log_change(works.eli, works.seal, it))
    _ = helpers.log_change(works.eli, works.seal, 8000)
    helpers.vouch(
      works.eli,
      works.section,
      (changes + [1]).map(it => helpers.needs_rewrite(:change(it), "No.")),
      from: 5000,
    )
    tab = works.wren.open_tab("/sections/{works.section}")
    tab.click("Revise: Pumps from 5000")
    expect tab.texts(css(".new-wording button")) == ["Start from 6000", "Start from 7000"]
  })
}

test "the editor says why a new wording is refused" with test_tabs {
  play(() => {
    (works, _) = helpers.split_works()
    tab = works.wren.open_tab("/sections/{works.section}")
    tab.click("Revise: Pumps from 5000")
    for (from, text, why) in [
      ("4000", "Tighten to 40 Nm.", "A new wording has to start"),
      ("5000", "Tighten to 40 Nm.", "A new wording has to start"),
      ("1000000000000", "Tighten to 40 Nm.", "Enter a serial number"),
      ("6000", "Tighten to 35 Nm.", "A new wording needs a different"),
    ] {
      tab.type(from_field, from)
      tab.type("Text", text)
      tab.click("Start the wording")
      expect tab.has_text(css(".new-wording .field-error"), why)
    }

    expect works.eli.send(Server.standing.all())[0].revision == 2
  })
}

test "a save is refused if the wording's range has changed, and what was typed is kept"
    with test_tabs {
  play(() => {
    (works, _) = helpers.split_works()
    tab = works.wren.open_tab("/sections/{works.section}")
    tab.click("Revise: Pumps from 5000")
    tab.type("Text", "Tighten to 36 Nm.")
    (bo, _) = invited("Bo", :engineer_writer)
    helpers.start_wording(bo, works.section, 999_999_999_999, "Tighten to 40 Nm.")
    if each(false, true) { scenarios.wait(15s) }
    if each(false, true) { tab.reload() }
    for _ in 0..2 {
      tab.click("Save the section")
      expect tab.has_text(css("form"), "range changed after you opened it")
      expect tab.value("Text") == "Tighten to 36 Nm."
    }

    expect helpers.band_of(works) == "Confirmed up to 999999999998 · Unchecked from 999999999999"
    scenarios.wait(15s)
    tab.click(css(".moved a"))
    tab.click("Save the section")
    expect tab.texts(css(".manual-page p"))
      == ["Tighten to 20 Nm.", "Tighten to 36 Nm.", "Tighten to 40 Nm."]
  })
}

test "an editor whose address has its range backward saves nothing, until the writer carries on"
    with test_tabs {
  play(() => {
    works = open_works()
    helpers.start_wording(works.wren, works.section, 500, "35 Nm")
    tab = works.wren.open_tab("/sections/{works.section}/revise?from=500&to=100&moves=0")
    expect tab.has_text(css(".moved"), "It's now “Pumps from 500”.")
    tab.type("Text", "40 Nm")
    tab.click("Save the section")
    expect tab.has_text(css("form"), "That isn't this wording's range.")
    expect tab.value("Text") == "40 Nm" and works.eli.send(Server.standing.all())[0].revision == 2

    tab.click(css("a", text: "Carry on with its new range"))
    tab.click("Save the section")
    expect tab.texts(css(".wording hgroup > *"))
      == ["Pumps 1 to 499", "Revision 1", "Pumps from 500", "Revision 3"]
    expect tab.texts(css(".manual-page p")) == ["Tighten to 20 Nm.", "40 Nm"]
  })
}

test "what's typed for one wording doesn't turn up in another, or stop a save there"
    with test_tabs {
  play(() => {
    (works, _) = helpers.split_works()
    tab = works.wren.open_tab("/sections/{works.section}/revise?from=5000")
    tab.type("Text", "Tighten to 36 Nm.")
    scenarios.wait(5s)
    tab.visit("/sections/{works.section}/revise?from=1&to=4999")
    expect tab.value("Text") == "Tighten to 20 Nm."
    tab.type("Text", "Tighten to 21 Nm.")
    helpers.start_wording(invited("Will", :writer).0, works.section, 6000, "Tighten to 40 Nm.")
    tab.click("Save the section")
    expect tab.texts(css(".manual-page p"))
      == ["Tighten to 21 Nm.", "Tighten to 35 Nm.", "Tighten to 40 Nm."]
  })
}
