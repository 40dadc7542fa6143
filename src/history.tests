import calls { Seen }
import test_tabs { BrowserTab, css }
import server/scenarios
import ./helpers { busy_works, revise, reword }
import ./main { play }
import ./people { invited }
import ./sections
import ./standing

with scenarios

test "a section lists its checks by serial number, with what the engineer said" with test_tabs {
  play(() => {
    tab = busy_works().wren.open_tab("/")
    tab.click("4.2 Replacing the seal")
    expect tab.is_visible("Confirmed up to 200 · Unchecked from 201 to 500 · Wrong from 501")
    expect tab.texts(css(".check-heading small"))[1..]
      == ["DC-2 · from serial 201", "DC-1 · from serial 501"]
    expect tab.texts(css(".checks .badge")) == ["Cleared", "No verdict", "Rewrite needed"]
    expect tab.texts(css(".objection p")) == ["It has no spring now."]
    tab.visit("/sections/made-up")
    expect tab.is_visible("There's no such section.")
  })
}

test "the history keeps each revision with its own verdicts, and shows what changed"
    with test_tabs {
  play(() => {
    works = busy_works()
    reword(invited("Wyn", :writer).0, works.section, "Tighten to 25 Nm.")
    tab = works.eli.open_tab("/sections/{works.section}")
    expect tab.is_visible("Revision 2 · Written by Wren, Wyn")
    expect tab.texts(css(".manual-page p")) == ["Tighten to 25 Nm."]
    expect tab.count(css(".history > li:first-child .past-verdict")) == 0
    expect tab.texts(css(".past-verdict > span")) == [
      "Needs a rewrite · DC-1 · Eli: “It has no spring now.”",
      "Still right · Original design · Eli",
    ]
    tab.click("Compare with revision 1")
    expect tab.has_text(css("del"), "20") and tab.has_text(css("ins"), "25")
  })
}

// Gives each entry's heading and small print, from the top of the history down.
fn entries(tab: BrowserTab) -> List<Text> { tab.texts(css(".history .two-lines > *")) }

test "a new number is in the history, and is no revision" with test_tabs {
  play(() => {
    (works, eva) = helpers.objected_works()
    checking = eva.open_tab("/sections/{works.section}/check?revision=1")
    checking.click("Original design: Still right")
    scenarios.wait(1h)
    for _ in 0..2 {
      revise(works.wren, works.section, typed => { typed.number = "4.3" })
    }

    tab = works.eli.open_tab("/sections/{works.section}")
    expect tab.is_visible("Revision 1 · Written by Wren")
    expect tab.is_visible("Confirmed up to 4999 · Wrong from 5000")
    expect entries(tab) == [
      "Renumbered from 4.2 to 4.3", "Wren, Mar 1, 2027, 10:00 AM",
      "Revision 1", "Wren, Mar 1, 2027, 9:00 AM",
    ]

    expect scenarios.becomes_true(
      15s,
      () => checking.is_visible("Check in on 4.3 Replacing the seal"),
    )
    checking.click("Save 1 verdict")
    expect checking.count(css(".past-verdict")) == 3
  })
}

test "the history says who retired a section and why, and who restored it" with test_tabs {
  play(() => {
    (works, _) = helpers.objected_works()
    tab = works.wren.open_tab("/sections/{works.section}")
    tab.click("Retire")
    tab.type("Reason", " ")
    tab.click("Retire it")
    expect tab.has_text(css("dialog"), "Say why") and helpers.to_do_count(works.wren) == 1
    tab.type("Reason", "Moved to the service guide")
    tab.click("Retire it")
    expect works.wren.send(Server.standing.all()).is_empty()
      and helpers.to_do_count(works.wren) == 0

    scenarios.wait(1h)
    tab.click("Restore")
    expect helpers.band_of(works) == "Confirmed up to 4999 · Wrong from 5000"
    expect entries(tab) == [
      "Restored", "Wren, Mar 1, 2027, 10:00 AM",
      "Retired: Moved to the service guide", "Wren, Mar 1, 2027, 9:00 AM",
      "Revision 1", "Wren, Mar 1, 2027, 9:00 AM",
    ]
  })
}

test "each record has its place among the revisions, and its own writer's name" with test_tabs {
  play(() => {
    works = helpers.open_works()
    (will, _) = invited("Will", :writer)
    revise(works.wren, works.section, typed => {
      typed.number = "5"
      typed.title = "Seals"
    })

    will.send(Server.sections.retire(works.section, Seen.of(2), "Moved"))
    tab = works.eli.open_tab("/sections/{works.section}")
    expect entries(tab).map(it => Text(it.cut(',').0)) == [
      "Retired: Moved",
      "Will",
      "Revision 2",
      "Wren",
      "Renumbered from 4.2 to 5",
      "Wren",
      "Revision 1",
      "Wren",
    ]

    expect tab.is_visible("Revision 2 · Written by Wren")
  })
}

// ## Wordings

test "a section's screen has each wording's range, text and checks, with the built-in ones grouped"
    with test_tabs {
  play(() => {
    (works, eva) = helpers.disputed_works()
    tab = eva.open_tab("/sections/{works.section}")
    expect tab.texts(css(".wording hgroup > *"))
      == ["Pumps 1 to 4999", "Revision 1", "Pumps from 5000", "Revision 2"]
    expect tab.texts(css(".manual-page p")) == ["Tighten to 20 Nm.", "Tighten to 35 Nm."]
    expect tab.texts(css(".check-heading a")) == ["DC-2", "DC-2", "DC-1", "DC-3"]
    expect tab.texts(css(".checks .badge"))
      == ["Cleared", "Rewrite needed", "Cleared", "Cleared", "Cleared", "No verdict"]
    for is_checking_in in [false, true] {
      if is_checking_in { tab.click("Check in: Pumps from 5000") }
      expect tab.texts(css(".built-in h3")) == ["Built in by serial 5000"]
      expect tab.texts(css(".built-in .check-heading small")) == [
        "The parts as they were first built",
        "DC-2 · from serial 2000",
        "DC-1 · from serial 5000",
      ]
      expect tab.texts(css(".built-in ~ li .check-heading a")) == ["DC-3"]
    }
  })
}

test "the history gives each revision's first serial, and compares it with what it was written from"
    with test_tabs {
  play(() => {
    (works, eva) = helpers.split_works()
    reword(works.wren, works.section, "Tighten to 21 Nm.")
    helpers.start_wording(works.wren, works.section, 2000, "Tighten to 25 Nm.")
    helpers.start_wording(works.wren, works.section, 6000, "Tighten to 40 Nm.")
    tab = eva.open_tab("/sections/{works.section}")
    expect tab.texts(css(".history .badge"))
      == [6000, 2000, 1, 5000, 1].map(it => "From serial {it}")
    expect tab.texts(css(".history button")) == [2, 3, 1, 1].map(it => "Compare with revision {it}")
    tab.click(css(".history > li:nth-child(3) button"))
    expect tab.texts(css("del")) == ["20"] and tab.texts(css("ins")) == ["21"]
  })
}
