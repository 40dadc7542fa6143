// An objection goes with its wording, to whichever pumps a move gives that.
import test_tabs { css }
import server/scenarios
import ../share/bands { Serial }
import ./changes
import ./helpers {
  Works, band_of, log_change, mistyped_works, move, needs_rewrite, objected_works, open_works,
  overturned, reword, start_wording, still_right, vouch,
}
import ./main { play }
import ./manual
import ./people { invited }

with scenarios

// Gives the pump's words, and then the note of each objection above them.
fn page_of(works: Works, serial: Serial) -> List<Text> {
  page = works.eli.send(Server.manual.for_pump(serial)).pages[0]
  [copy page.text] + page.objections.map(check => {
    note = check.verdict?.note else ""
    if check.objection?.is_revised_since == true { "{note} (revised since)" } else { note }
  })
}

test "pumps that get words which two engineers objected to are warned, until that's answered"
    with test_tabs {
  play(() => {
    (works, eva) = objected_works()
    start_wording(works.wren, works.section, 6000, "Tighten to 35 Nm.")
    vouch(eva, works.section, [still_right(:original), overturned(:change(1))], from: 6000)
    vouch(eva, works.section, [needs_rewrite(:change(1), "Agreed")])
    is_withdrawn = each(true, false)
    if is_withdrawn { works.eli.send(Server.changes.withdraw(1, "A typo")) }
    move(works.wren, works.section, 6000, 7000)
    expect band_of(works) == "Confirmed up to 4999 · Wrong from 5000 to 6999 · Confirmed from 7000"
    expect page_of(works, 6500) == ["Tighten to 20 Nm.", "Agreed"]
    tab = eva.open_tab("/pumps/6500/manual")
    expect tab.has_text(css(".objection"), "DC-1 was withdrawn") == is_withdrawn

    vouch(eva, works.section, [overturned(:change(1))])
    expect band_of(works) == "Confirmed for every pump"
  })
}

test "moved pumps get the objections of all the wording's pumps, and not just of the nearest"
    with test_tabs {
  play(() => {
    works = open_works()
    vouch(works.eli, works.section, [needs_rewrite(:original, "A leaks")])
    start_wording(works.wren, works.section, 3000, "B")
    start_wording(works.wren, works.section, 4000, "C")
    vouch(works.eli, works.section, [needs_rewrite(:original, "B leaks")], from: 3000)
    move(works.wren, works.section, 3000, 3500)
    move(works.wren, works.section, 4000, 5000)
    vouch(works.eli, works.section, [overturned(:original)], from: 3500)
    move(works.wren, works.section, 3500, 4500)
    expect band_of(works) == "Wrong up to 4499 · Confirmed from 4500 to 4999 · Wrong from 5000"
    expect works.eli.open_tab("/pumps/4000").texts(css(".objection p")) == ["A leaks"]
  })
}

test "a wording that's moved off all of its pumps and back still has its objection" {
  play(() => {
    (works, eva) = (open_works(), invited("Eva", :engineer).0)
    start_wording(works.wren, works.section, 1000, "B")
    start_wording(works.wren, works.section, 2000, "C")
    vouch(works.eli, works.section, [needs_rewrite(:original, "B leaks")], from: 1000)
    move(works.wren, works.section, 1000, 500)
    expect band_of(works) == "Unchecked up to 499 · Wrong from 500 to 1999 · Unchecked from 2000"
    move(works.wren, works.section, 2000, 1000)
    vouch(eva, works.section, [overturned(:original)], from: 1000)
    move(works.wren, works.section, 1000, 2000)
    expect band_of(works) == "Unchecked up to 499 · Wrong from 500 to 1999 · Confirmed from 2000"
    expect page_of(works, 1500) == ["B", "B leaks"]

    expect vouch(eva, works.section, [still_right(:original)], from: 500) fails e
      and e.message == "Original design: add a note that says why."
    vouch(eva, works.section, [overturned(:original)], from: 500)
    expect band_of(works) == "Unchecked up to 499 · Confirmed from 500"
  })
}

test "moved pumps get an objection that wasn't given for them, even over a withdrawn change" {
  play(() => {
    works = open_works()
    vouch(works.eli, works.section, [still_right(:original)])
    start_wording(works.wren, works.section, 500, "Tighten to 35 Nm.")
    change = log_change(works.eli, works.seal, 100)
    vouch(works.eli, works.section, [needs_rewrite(:change(change), "It leaks.")])
    works.eli.send(Server.changes.withdraw(change, "A typo"))
    move(works.wren, works.section, 500, 5000)
    expect band_of(works) == "Confirmed up to 99 · Wrong from 100 to 4999 · Unchecked from 5000"
  })
}

test "a moved pump shows the objection to the words that it has, or failing that the latest"
    with test_tabs {
  play(() => {
    (works, eva) = mistyped_works()
    vouch(eva, works.section, [needs_rewrite(:change(1), "It's 36 Nm.")], from: 500)
    move(works.wren, works.section, 500, 6000)
    expect page_of(works, 4999) == ["Tighten to 20 Nm."]
    expect page_of(works, 5500) == ["Tighten to 20 Nm.", "It has no spring now."]
    expect page_of(works, 6000) == ["Tighten to 35 Nm.", "It's 36 Nm."]
    expect works.wren.open_tab("/to-do").texts(css(".job-rewrite .range"))
      == ["Pumps 1 to 5999", "Pumps from 6000"]

    reword(works.wren, works.section, "Tighten to 21 Nm.")
    expect page_of(works, 5500) == ["Tighten to 21 Nm.", "It's 36 Nm. (revised since)"]
  })
}

test "a pump's note follows its words through moves and a new wording, and it stays wrong" {
  play(() => {
    (works, eva) = (open_works(), invited("Eva", :engineer).0)
    start_wording(works.wren, works.section, 1000, "35 Nm")
    vouch(eva, works.section, [needs_rewrite(:original, "Eva's")], from: 1000)
    vouch(works.eli, works.section, [needs_rewrite(:original, "Eli's")])
    expect page_of(works, 1500) == ["35 Nm", "Eva's"] and band_of(works) == "Wrong for every pump"
    move(works.wren, works.section, 1000, 2000)
    expect page_of(works, 1500) == ["Tighten to 20 Nm.", "Eli's"]
    expect band_of(works) == "Wrong for every pump"
    move(works.wren, works.section, 2000, 1000)
    expect page_of(works, 1500) == ["35 Nm", "Eva's"] and band_of(works) == "Wrong for every pump"

    start_wording(works.wren, works.section, 1200, "40 Nm")
    expect page_of(works, 1100) == ["35 Nm", "Eva's"]
    expect page_of(works, 1500) == ["40 Nm", "Eli's (revised since)"]
    expect page_of(works, 2000) == ["40 Nm", "Eva's (revised since)"]
    expect band_of(works) == "Wrong for every pump"
  })
}
