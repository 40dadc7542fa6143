// What can be seen, on the screen and on paper. The tests that measure things run in Chromium.
import calls { Seen }
import test_tabs { BoundingBox, BrowserTab, css }
import server/scenarios
import ../share/findings { Finding, Subject }
import ./helpers { Works, log_change, objected_works }
import ./main { play }
import ./sections
import ./verdicts { Answer }

with scenarios

// `point_at` fails the test if something else is on top.
fn expect_middle_shows(tab: BrowserTab, target: Str) {
  box = tab.bounding_box(target)
  tab.point_at(target, box.width / 2.0, box.height / 2.0)
}

test "a cluster of pins hides neither an objection's pin nor the band's red" with test_tabs {
  set_time_limit(2m)
  play(() => {
    (works, _) = objected_works()
    for serial in 5002..=5040 by 2 { _ = log_change(works.eli, works.seal, serial) }
    for serial in [1000, 9000] { _ = log_change(works.eli, works.seal, serial) }
    tab = works.wren.open_tab("/")
    expect tab.count(css(".band .pin")) == 23
    expect_middle_shows(tab, css(".band .pin.is-wrong"))
    tab.point_at(css(".band .run.is-wrong"), 1.0, 8.0)
  })
}

test "the marks on either side of a short wording don't hide its red" with test_tabs {
  play(() => {
    (works, eva) = objected_works()
    helpers.start_wording(works.wren, works.section, 5001, "Tighten to 35 Nm.")
    helpers.start_wording(works.wren, works.section, 5000, "Tighten to 30 Nm.")
    helpers.vouch(eva, works.section, [helpers.overturned(:change(1))], from: 5001)
    tab = works.wren.open_tab("/?pump=90000")
    expect tab.count(css(".band .wording-start")) == 2
    expect_middle_shows(tab, css(".band .run.is-wrong"))
  })
}

fn add_pin(works: Works, serial: Int, finding: Finding?) {
  subject = Subject.change(log_change(works.eli, works.seal, serial))
  if finding is some(given) {
    helpers.vouch(works.eli, works.section, [Answer { subject, finding: given, note: "Why" }])
  }
}

test "however close changes fall, no pin covers the band, and no other kind covers an objection's"
    with test_tabs {
  set_time_limit(2m)
  play(() => {
    (works, _) = objected_works()
    findings: List<Finding?> = [none, some(:still_right), some(:needs_rewrite)]

    // Each pair of verdicts, in both orders, is on the same pump, on neighbors, and nearly apart.
    var start = 1_000
    for gap in [0, 1, 40] {
      for first in findings {
        for second in findings {
          add_pin(works, start, first)
          add_pin(works, start + gap, second)
          start += 300
        }
      }
    }

    tab = works.wren.open_tab("/")
    if each(false, true) { tab.resize(390, 800) }
    for address in [Text("/"), "/sections/{works.section}"] {
      tab.visit(address)
      runs = tab.bounding_boxes(css(".band .run"))
      objections = tab.bounding_boxes(css(".band .pin.is-wrong"))
      others = tab.bounding_boxes(css(".band .pin:not(.is-wrong)"))
      expect (objections + others).all(pin => not runs.any(run => pin.overlaps(run)))
      expect others.all(pin => not objections.any(objection => pin.overlaps(objection)))
    }
  })
}

fn fits_across(inner: BoundingBox, outer: BoundingBox) -> Bool {
  outer.x <= inner.x and inner.x + inner.width <= outer.x + outer.width
}

test "the ruler shows all twelve digits of the last pump" with test_tabs {
  play(() => {
    tab = objected_works().0.wren.open_tab("/?pump=999999999999")
    expect tab.texts(css(".ruler b")) == ["999999999999"]
    expect fits_across(tab.bounding_box(css(".ruler b")), tab.bounding_box(css("th.band-cell")))
  })
}

test "the fields that zoom the board show all twelve digits" with test_tabs {
  play(() => {
    tab = objected_works().0.wren.open_tab("/?pump=999999999999")
    for (field, serial) in [
      ("First serial shown", "888888888888"),
      ("Last serial shown", "999999999999"),
    ] {
      tab.type(field, serial)
      expect not tab.overflows_horizontally(field)
    }
  })
}

test "no label on the ruler is cut off, whatever its length and wherever it falls" with test_tabs {
  set_time_limit(2m)
  play(() => {
    tab = objected_works().0.wren.open_tab("/")
    tab.resize(each(800, 1280), 800)
    for low in [1_000, 100_000_000, 999_999_998_000] {
      for pump in [low, low + 500, low + 1_000] {
        tab.type("Pump serial number", "{pump}")
        tab.click("Look up")
        tab.type("First serial shown", "{low}")
        tab.type("Last serial shown", "{low + 1_000}")
        cell = tab.bounding_box(css("th.band-cell"))
        expect tab.bounding_boxes(css(".ruler *")).all(label => fits_across(label, cell))
        expect fits_across(tab.bounding_box(css(".pump-line")), tab.bounding_box(css(".ruler b")))
      }
    }
  })
}

test "a pump's report gives each verdict's date, even for a retired section" with test_tabs {
  play(() => {
    (works, _) = objected_works()
    if each(false, true) {
      works.wren.send(Server.sections.retire(works.section, Seen.of(1), "Moved"))
    }

    tab = works.wren.open_tab("/pumps/5000")
    expect tab.texts(css(".objection small")) == ["Eli, Mar 1, 2027, 9:00 AM"]
    scenarios.move_clock(48h)
    tab.reload()
    expect tab.texts(css(".objection small")) == ["Eli, Mar 1, 2027, 9:00 AM"]
  })
}

test "a report's heading doesn't call it a manual" with test_tabs {
  play(() => {
    tab = objected_works().0.wren.open_tab("/pumps/3000")
    expect tab.texts(css("h1")) == ["Report for pump 3000"]
  })
}
