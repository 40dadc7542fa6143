import test_tabs { BrowserTab, css }
import server/scenarios
import ./account { signed_in }
import ./helpers { busy_works, to_do_count }
import ./main { play }
import ./people { invited }

with scenarios

fn listed(tab: BrowserTab, job: Job) -> List<Text> {
  tab.texts(css(".job-{job.name} .two-lines > a"))
}

test "an engineer works through the sections that lack verdicts" with test_tabs {
  play(() => {
    tab = busy_works().eli.open_tab("/to-do")
    expect listed(tab, :check) == ["1 Safety", "4.2 Replacing the seal", "4.10 Clearances"]
    expect tab.texts(css("nav .badge")) == ["3"] and tab.count(css(".checks li")) == 5

    tab.click("Check in on 4.10")
    tab.click("DC-3: Still right")
    tab.click("Save 1 verdict")
    expect tab.texts(css("nav .badge")) == ["2"]
  })
}

test "a writer's count has only their own sections to rewrite" with test_tabs {
  play(() => {
    wren = busy_works().wren.open_tab("/to-do")
    expect listed(wren, :rewrite) == ["4.2 Replacing the seal"] and listed(wren, :check).is_empty()
    expect listed(wren, :await_check) == ["4.2 Replacing the seal", "4.10 Clearances"]
    expect wren.texts(css("nav .badge")) == ["1"]

    will = signed_in("Will").open_tab("/to-do")
    expect listed(will, :lend_a_hand) == ["4.2 Replacing the seal"]
      and will.count(css("nav .badge")) == 0
    expect invited("Rae").0.open_tab("/to-do").is_visible("Nothing is waiting for you.")
  })
}

test "someone who does both jobs isn't asked to check their own sections" with test_tabs {
  play(() => {
    works = busy_works()
    signed_in("admin").send(Server.people.set_role(works.wren_id, :engineer_writer))
    tab = works.wren.open_tab("/to-do")
    expect listed(tab, :check) == ["1 Safety"] and tab.texts(css("nav .badge")) == ["2"]
  })
}

test "a screen that doesn't need the whole board opens even if the to-do count never comes"
    with test_tabs {
  play(() => {
    section = "/sections/{helpers.open_works().section}"
    choices: List<(Text, Text)> = [
      ("/people", "Invite someone"),
      ("/account", "Change password"),
      ("/new-section", "Add the section"),
      (copy section, "Retire"),
      ("{section}/revise", "Save the section"),
    ]

    (address, button) = choices[each(0..5)]
    tab = signed_in("admin").open_tab("/forgot-password")
    tab.set_network(:lost_request(1_000), only: "to_do/count")
    tab.visit(address)
    expect scenarios.becomes_true(1m, () => tab.is_visible(button))
  })
}

test "To do has three rows, and a report has them all, with objections first" with test_tabs {
  play(() => {
    (works, eva) = helpers.objected_works()
    for serial in [1000, 2000, 3000, 4000] { _ = helpers.log_change(works.eli, works.seal, serial) }
    helpers.reword(works.wren, works.section, "Tighten to 22 Nm.")
    tab = eva.open_tab("/to-do")
    first_rows: List<Text> = [
      "DC-1 · from serial 5000",
      "The parts as they were first built",
      "DC-2 · from serial 1000",
    ]
    expect tab.texts(css(".check-heading small")) == first_rows
    expect tab.texts(css(".objection p")) == ["It has no spring now."]
    expect tab.texts(css(".more")) == ["and 3 more"]

    tab.visit("/pumps/5000")
    expect tab.texts(css(".check-heading small"))[..3] == first_rows
    expect tab.texts(css(".checks .badge"))
      == ["Rewrite needed", "No verdict", "No verdict", "No verdict", "No verdict", "No verdict"]

    helpers.vouch(eva, works.section, [3, 4, 5].map(it => helpers.still_right(:change(it))))
    tab.visit("/to-do")
    expect tab.texts(css(".check-heading small")) == first_rows and tab.count(css(".more")) == 0
  })
}

test "a new wording at the change hands the objection from the writer to the engineers"
    with test_tabs {
  play(() => {
    (works, eva) = helpers.objected_works()
    helpers.start_wording(works.wren, works.section, 5000, "Tighten to 35 Nm.")
    expect (to_do_count(works.wren), to_do_count(eva)) == (0, 1)
    tab = eva.open_tab("/to-do")
    expect tab.texts(css(".range")) == ["Pumps from 5000"]
    tab.click("Check in on 4.2: Pumps from 5000")
    tab.click("Original design: Still right")
    tab.click("DC-1: Still right")
    tab.click("Save 2 verdicts")
    expect helpers.band_of(works) == "Confirmed up to 4999 · Wrong from 5000"
    tab.type("Note on DC-1", "I tried it.")
    tab.click("Save 2 verdicts")
    expect tab.is_visible("Confirmed for every pump")
    expect (to_do_count(works.wren), to_do_count(eva)) == (0, 0)
  })
}

test "each wording is in the piles that its own checks call for, and a section counts once"
    with test_tabs {
  play(() => {
    (works, eva) = helpers.objected_works()
    helpers.start_wording(works.wren, works.section, 6000, "Tighten to 35 Nm.")
    expect (to_do_count(works.wren), to_do_count(eva)) == (1, 1)
    tab = works.wren.open_tab("/to-do")
    expect tab.texts(css(".job-rewrite .range")) == ["Pumps 1 to 5999"]
    expect tab.texts(css(".job-await_check .range")) == ["Pumps from 6000"]
    helpers.vouch(
      eva,
      works.section,
      [helpers.still_right(:original), helpers.overturned(:change(1))],
      from: 6000,
    )
    expect (to_do_count(works.wren), to_do_count(eva)) == (1, 0)

    tab.click("Revise 4.2: Pumps 1 to 5999")
    tab.type("Text", "Tighten to 21 Nm.")
    tab.click("Save the section")
    _ = helpers.log_change(eva, works.seal, 7000)
    expect eva.open_tab("/to-do").texts(css(".range")) == ["Pumps 1 to 5999", "Pumps from 6000"]
    expect (to_do_count(works.wren), to_do_count(eva)) == (0, 1)
  })
}
