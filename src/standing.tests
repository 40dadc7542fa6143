import calls { Seen }
import test_tabs { BrowserTab, css }
import server/scenarios
import ./changes
import ./helpers { busy_works, log_change, needs_rewrite, reword, vouch }
import ./main { play }
import ./people { invited }
import ./sections

with scenarios

fn statuses(tab: BrowserTab) -> List<Text> { tab.texts(css("tbody .badge")) }

test "an empty board says how to begin" with test_tabs {
  play(() => {
    expect invited("Rae").0.open_tab("/").is_visible("The manual has no sections yet")
  })
}

test "the board lists the sections in order, with their status for the pump that's entered"
    with test_tabs {
  play(() => {
    tab = busy_works().wren.open_tab("/")
    expect tab.texts(css("tbody a")) == ["1 Safety", "4.2 Replacing the seal", "4.10 Clearances"]
    expect statuses(tab) == ["Unchecked", "Wrong", "Unchecked"]
    expect tab.texts(css(".tally dd")) == ["0 of 3", "2 of 3", "1 of 3"]

    for (serial, seal, clearances) in [
      ("200", "Confirmed", "Confirmed"), ("201", "Unchecked", "Confirmed"),
      ("500", "Unchecked", "Confirmed"), ("801", "Wrong", "Unchecked"),
      ("501", "Wrong", "Confirmed"),
    ] {
      tab.type("Pump serial number", serial)
      tab.click("Look up")
      expect statuses(tab) == ["Unchecked", seal, clearances]
    }

    tab.visit("/?pump=200")
    expect tab.texts(css(".tally dt")) == ["Confirmed", "Unchecked", "Wrong"]
    expect tab.texts(css(".tally dd")) == ["2 of 3", "1 of 3", "0 of 3"]
    tab.type("Pump serial number", "0")
    tab.click("Look up")
    expect tab.has_text(css("form"), "Enter a serial number") and tab.is_visible("For pump 200")
  })
}

test "the board goes back from one pump to the newest, and empties the serial's field"
    with test_tabs {
  play(() => {
    works = helpers.open_works()
    _ = log_change(works.eli, works.seal, 5000)
    vouch(works.eli, works.section, [helpers.still_right(:original)])
    tab = works.wren.open_tab("/")
    tab.type("Pump serial number", "4999")
    tab.click("Look up")
    expect tab.texts(css(".lookup h2")) == ["For pump 4999"]
    expect tab.texts(css(".tally dd")) == ["1 of 1", "0 of 1", "0 of 1"]

    tab.click("Back to the newest pumps")
    expect tab.value("Pump serial number") == ""
    expect tab.texts(css(".lookup h2")) == ["For the newest pumps, with every change"]
    expect tab.texts(css(".tally dd")) == ["0 of 1", "1 of 1", "0 of 1"]
  })
}

// Reads the percentage in the style of something that's drawn in section 4.2's band.
fn drawn(tab: BrowserTab, selector: Str) -> Text {
  style = tab.attribute(css("tbody tr:nth-child(2) .band {selector}"), "style") else ""
  Text(style.cut('%').0.cut(':').1?.trim() else "")
}

test "a band is drawn to scale, with a pin at each change and a line at the pump" with test_tabs {
  play(() => {
    tab = busy_works().wren.open_tab("/?pump=451")
    expect tab.texts(css(".ruler span")) == ["200", "400", "600", "800"]
    tab.type("First serial shown", "1")
    tab.type("Last serial shown", "1000")
    expect [".run.is-confirmed", ".run.is-unchecked", ".run.is-wrong"].map(it => drawn(tab, it))
      == ["20", "30", "50"]
    expect [".pin.is-unchecked", ".pin.is-wrong", ".pump-line"].map(it => drawn(tab, it))
      == ["20", "50", "45.05"]

    tab.type("First serial shown", "401")
    tab.type("Last serial shown", "800")
    expect [".run.is-unchecked", ".run.is-wrong", ".pin"].map(it => drawn(tab, it))
      == ["25", "75", "25"]
  })
}

test "the ruler stretches to a pump that's far beyond the last change" with test_tabs {
  play(() => {
    tab = busy_works().wren.open_tab("/?pump=90000")
    expect tab.texts(css(".ruler b")) == ["90000"] and tab.count(css(".pump-line")) == 3
  })
}

test "a click on a band looks up the pump that's there" with test_tabs {
  play(() => {
    tab = busy_works().wren.open_tab("/")
    tab.type("First serial shown", "301")
    tab.type("Last serial shown", "310")
    band = css("tbody tr:nth-child(2) .band")
    tab.point_at(band, 0.75 * tab.bounding_box(band).width, 5.0)
    tab.pointer_down()
    tab.pointer_up()
    expect tab.is_visible("For pump 308")
  })
}

test "the board follows an engineer's work, and can be searched by part" with test_tabs {
  play(() => {
    works = busy_works()
    tab = works.wren.open_tab("/?pump=100")
    tab.type("Find a section or a part", "impeller")
    expect scenarios.becomes_true(2s, () => statuses(tab) == ["Confirmed"])
    _ = log_change(works.eli, works.impeller, 100)
    expect scenarios.becomes_true(15s, () => statuses(tab) == ["Unchecked"])
  })
}

fn reported(tab: BrowserTab, status: Str, selector: Str) -> List<Text> {
  tab.texts(css(".report[aria-label={status}] {selector}"))
}

test "a pump's report groups the sections, and blames only changes that the pump has"
    with test_tabs {
  play(() => {
    tab = busy_works().wren.open_tab("/?pump=501")
    tab.click("See why")
    expect reported(tab, "Wrong", ".two-lines > a") == ["4.2 Replacing the seal"]
    expect reported(tab, "Wrong", "strong")
      == ["Seal (MS-200): Cartridge type", "Seal (MS-200): Viton rings"]
    expect reported(tab, "Unchecked", ".two-lines > a") == ["1 Safety"]
    expect reported(tab, "Confirmed", ".two-lines > a") == ["4.10 Clearances"]

    tab.type("Pump serial number", "500")
    tab.click("Look up")
    expect reported(tab, "Wrong", "a").is_empty()
    expect reported(tab, "Unchecked", "strong")
      == ["Original design", "Seal (MS-200): Viton rings", "Seal (MS-200): Viton rings"]
    expect tab.texts(css(".tally dd")) == ["1 of 3", "2 of 3", "0 of 3"]
  })
}

test "a report that's left open isn't dated before the news that it shows" with test_tabs {
  play(() => {
    works = busy_works()
    tab = works.wren.open_tab("/pumps/200")
    expect tab.has_text(css("hgroup"), "9:00")
    scenarios.wait(1h)
    earlier = tab.texts(css(".report"))
    match each(0..5) {
      0 => _ = log_change(works.eli, works.seal, 100)
      1 => vouch(works.eli, works.section, [needs_rewrite(:original, "It's 25 Nm.")])
      2 => reword(works.wren, works.section, "Tighten to 25 Nm.")
      3 => works.eli.send(Server.changes.withdraw(2, "A typo"))
      else => works.wren.send(Server.sections.retire(works.section, Seen.of(1), "Moved"))
    }

    expect scenarios.becomes_true(15s, () => tab.texts(css(".report")) != earlier)
    expect tab.has_text(css("hgroup"), "10:00")
  })
}

test "a report gives a section's earlier numbers once each, oldest first, without its present one"
    with test_tabs {
  play(() => {
    (works, _) = helpers.objected_works()
    tab = works.wren.open_tab("/pumps/5000")
    expect tab.count(css(".formerly")) == 0
    for (number, former) in [
      ("4.3", "4.2"), ("4.4", "4.2, 4.3"), ("4.2", "4.3, 4.4"), ("4a", "4.2, 4.3, 4.4"),
      ("4A", "4.2, 4.3, 4.4"), ("5", "4.2, 4.3, 4.4, 4a"),
    ] {
      helpers.revise(works.wren, works.section, typed => { typed.number = number })
      tab.reload()
      expect reported(tab, "Wrong", ".formerly") == ["formerly {former}"]
    }

    works.wren.send(Server.sections.retire(works.section, Seen.of(1), "Moved"))
    tab.reload()
    expect reported(tab, "Retired", ".formerly") == ["formerly 4.2, 4.3, 4.4, 4a"]
  })
}

// ## Wordings

test "the board and a report give the title and parts of that pump's wording" with test_tabs {
  play(() => {
    tab = helpers.retitled_works().0.wren.open_tab("/")
    earlier: List<Text> = ["4.2 Replacing the seal", "Seal (MS-200)"]
    later: List<Text> = ["4.2 Freeing the rotor", "Impeller (IM-110)"]
    for (address, shown) in [("/", later), ("/?pump=2999", earlier), ("/?pump=3000", later)] {
      tab.visit(address)
      expect tab.texts(css("tbody .two-lines > *")) == shown
    }

    tab.visit("/pumps/2999")
    expect reported(tab, "Confirmed", ".two-lines > *")
      == earlier + ["Pumps 1 to 2999 · Revision 1"]
    tab.visit("/pumps/3000")
    expect reported(tab, "Unchecked", ".report-entry > .two-lines > *")
      == later + ["Pumps from 3000 · Revision 2"]
  })
}

test "the board's search goes by every wording" with test_tabs {
  play(() => {
    (works, _) = helpers.retitled_works()
    tab = works.wren.open_tab(each("/", "/?pump=1"))
    for words in ["replacing", "MS-200", "rotor", "impeller"] {
      tab.type("Find a section or a part", "volute")
      expect scenarios.becomes_true(2s, () => statuses(tab).is_empty())
      tab.type("Find a section or a part", words)
      expect scenarios.becomes_true(2s, () => statuses(tab).size == 1)
    }
  })
}

test "a band marks where a wording begins, and has one pin for a change that several check"
    with test_tabs {
  play(() => {
    works = busy_works()
    helpers.start_wording(works.wren, works.section, 601, "Pull the cartridge.")
    vouch(
      works.eli,
      works.section,
      [
        helpers.still_right(:original), helpers.still_right(:change(2)),
        helpers.overturned(:change(1)),
      ],
      from: 601,
    )
    tab = works.wren.open_tab("/")
    tab.type("First serial shown", "1")
    tab.type("Last serial shown", "1000")
    expect [1, 2, 3, 4].map(n => drawn(tab, ".run:nth-child({n + 1})")) == ["20", "30", "10", "40"]
    expect [".wording-start", ".pin.is-unchecked", ".pin.is-wrong"].map(it => drawn(tab, it))
      == ["60", "20", "50"]
    expect tab.count(css("tbody tr:nth-child(2) .pin")) == 2
    tab.type("Last serial shown", "600")
    expect tab.count(css(".band .wording-start")) == 0
  })
}

test "a band that's confirmed throughout has a mark at each later wording, however far on"
    with test_tabs {
  play(() => {
    (works, eva) = helpers.split_works()
    tab = eva.open_tab("/")
    expect tab.texts(css(".band .sr-only")) == ["Confirmed for every pump"]
    expect tab.attribute(css(".band .wording-start"), "data-tip") == "A new wording begins at 5000"
    helpers.start_wording(works.wren, works.section, 90_000, "Tighten to 40 Nm.")
    tab.reload()
    expect tab.count(css(".band .wording-start")) == 2
  })
}
