import calls { Seen }
import test_tabs { BrowserTab, css }
import server/scenarios
import ./helpers { overturned, reword, start_wording, still_right, vouch }
import ./main { play }
import ./people { invited }
import ./sections

with scenarios

const confirmed = "Confirmed for this pump"
const unchecked = "Unchecked: this may be out of date"
const wrong = "Wrong: don't follow this on this pump"

// Gives each section's range and revision, its status and its text.
fn pages_for(tab: BrowserTab, serial: Serial) -> List<Text> {
  tab.visit("/pumps/{serial}/manual")
  tab.texts(css(".pump-page > header > .two-lines small, .pump-page b, .manual-page"))
}

test "each pump's manual has the words, the revision and the status of its own wording"
    with test_tabs {
  play(() => {
    (works, _) = helpers.split_works()
    tab = invited("Rae").0.open_tab("/")
    newest: List<Text> = ["Pumps from 5000 · Revision 2", confirmed, "Tighten to 35 Nm."]
    expect pages_for(tab, 4999) == ["Pumps 1 to 4999 · Revision 1", confirmed, "Tighten to 20 Nm."]
    expect pages_for(tab, 5000) == newest

    reword(works.wren, works.section, "Tighten to 21 Nm.")
    start_wording(works.wren, works.section, 2000, "Tighten to 25 Nm.")
    expect pages_for(tab, 1999) == ["Pumps 1 to 1999 · Revision 3", unchecked, "Tighten to 21 Nm."]
    for serial in [2000, 4999] {
      expect pages_for(tab, serial)
        == ["Pumps 2000 to 4999 · Revision 4", unchecked, "Tighten to 25 Nm."]
    }

    expect pages_for(tab, 5000) == newest
  })
}

test "a report links to a dated manual, which has the sections in order and only that pump's objections"
    with test_tabs {
  play(() => {
    works = helpers.busy_works()
    tab = works.wren.open_tab("/pumps/501")
    tab.click("This pump's own manual")
    expect tab.texts(css("hgroup > *"))
      == ["Pump 501's own manual", "Looked up Mar 1, 2027, 9:00 AM"]
    expect tab.texts(css(".pump-page h2"))
      == ["1 Safety", "4.2 Replacing the seal", "4.10 Clearances"]
    expect tab.texts(css(".pump-page b")) == [unchecked, wrong, confirmed]
    expect tab.texts(css(".checks .badge")) == ["Rewrite needed"]

    scenarios.wait(1h)
    reword(works.wren, works.section, "Pull the cartridge.")
    expect scenarios.becomes_true(15s, () => tab.is_visible("Pull the cartridge."))
    expect tab.has_text(css("hgroup"), "10:00")
    tab.visit("/pumps/500/manual")
    expect tab.count(css(".checks")) == 0
  })
}

test "a retired section warns, with no text, just the pumps that it's wrong for" with test_tabs {
  play(() => {
    (works, eva) = helpers.objected_works()
    start_wording(works.wren, works.section, 6000, "Tighten to 35 Nm.")
    vouch(eva, works.section, [still_right(:original), overturned(:change(1))], from: 6000)
    works.wren.send(Server.sections.retire(works.section, Seen.of(2), "Moved"))
    page = each("", "/manual")
    tab = eva.open_tab("/pumps/5999{page}")
    expect tab.texts(css(".report[aria-label=Retired] .objection p")) == ["It has no spring now."]
    expect not tab.screen().contains("Nm")
    tab.visit("/pumps/6000{page}")
    expect not tab.screen().contains("4.2")

    _ = helpers.add_section(works.wren, "1", "Safety", [copy works.seal])
    tab.visit("/pumps/5999/manual")
    expect tab.texts(css(".report-entry > .two-lines > a, .pump-page h2"))
      == ["4.2 Replacing the seal", "1 Safety"]
  })
}

test "a manual whose only section is retired says that it has none, after any warning"
    with test_tabs {
  play(() => {
    (works, eva) = helpers.objected_works()
    works.wren.send(Server.sections.retire(works.section, Seen.of(1), "Moved"))
    tab = eva.open_tab("/pumps/5000/manual")
    expect tab.texts(css(".report h2, .report-entry > .two-lines > a, .objection p, .empty")) == [
      "Retired and wrong: don't follow these in a printed manual",
      "4.2 Replacing the seal",
      "It has no spring now.",
      "The manual has no sections.",
    ]
    expect not tab.screen().contains("20 Nm")
    tab.visit("/pumps/4999/manual")
    expect tab.is_visible("The manual has no sections.") and not tab.screen().contains("4.2")
  })
}

test "a manual gives its pump's title, and the section's earlier numbers" with test_tabs {
  play(() => {
    (works, _) = helpers.retitled_works()
    for number in ["4.3", "4.4"] {
      helpers.revise(works.wren, works.section, typed => { typed.number = number })
    }

    tab = works.wren.open_tab("/pumps/2999/manual")
    expect tab.texts(css(".pump-page h2, .formerly"))
      == ["4.4 Replacing the seal", "formerly 4.2, 4.3"]
    helpers.revise(works.wren, works.section, typed => { typed.number = "4.2" })
    tab.visit("/pumps/3000/manual")
    expect tab.texts(css(".pump-page h2, .formerly"))
      == ["4.2 Freeing the rotor", "formerly 4.3, 4.4"]
  })
}

test "on paper, Wrong and the dated objection stand above the text" with test_tabs {
  play(() => {
    (works, eva) = helpers.objected_works()
    for serial in [1000, 2000, 3000, 4000] { _ = helpers.log_change(works.eli, works.seal, serial) }
    reword(works.wren, works.section, "Tighten to 22 Nm.")
    tab = eva.open_tab("/pumps/5000/manual")
    tab.set_printing(true)
    expect tab.texts(css(".objection > *"))
      == ["It has no spring now.", "Eli, Mar 1, 2027, 9:00 AM · The section has been revised since"]
    text = tab.bounding_box(css(".manual-page p", text: "Tighten to 22 Nm."))
    for above in [tab.bounding_box(css("b", text: wrong)), tab.bounding_box(css(".objection"))] {
      expect above.y + above.height <= text.y
    }

    expect not tab.is_visible("Print") and not tab.is_visible("Back to the report")
  })
}
