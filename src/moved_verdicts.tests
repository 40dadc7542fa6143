// What becomes of verdicts when a wording is moved. moves.tests has the move itself.
import calls { Seen }
import tasks
import test_tabs { css }
import server/scenarios
import ../share/bands { Serial }
import ./changes
import ./helpers {
  Works, band_of, log_change, mistyped_works, move, needs_rewrite, neighbors, objected_works,
  open_works, overturned, page_of, reword, split_works, start_wording, still_right, to_do_count,
  unmoved, vouch,
}
import ./history
import ./main { play }
import ./moves
import ./people { invited }
import ./verdicts

with scenarios

// ## Clearances
// No clearance reaches a pump that it wasn't given for.

test "a clearance doesn't stretch to the pumps that a wording gains" {
  play(() => {
    (works, eva) = split_works()
    move(works.wren, works.section, 5000, 3000)
    expect band_of(works)
      == "Confirmed up to 2999 · Unchecked from 3000 to 4999 · Confirmed from 5000"
    expect to_do_count(eva) == 1
    if each(false, true) {
      move(works.wren, works.section, 3000, 5000)
    } else {
      vouch(eva, works.section, [still_right(:original)], from: 3000)
    }

    expect band_of(works) == "Confirmed for every pump" and to_do_count(eva) == 0
  })
}

test "pumps that get their old words back have those words' clearances, whatever came between" {
  play(() => {
    (works, eva) = mistyped_works()
    vouch(eva, works.section, [still_right(:original), overturned(:change(1))], from: 500)
    is_revised = each(false, true)
    if is_revised {
      reword(works.wren, works.section, "Tighten to 21 Nm.")
      vouch(eva, works.section, [still_right(:original)])
    }

    move(works.wren, works.section, 500, 5000)
    expect band_of(works)
      == if is_revised {
        "Confirmed up to 499 · Unchecked from 500 to 4999 · Confirmed from 5000"
      } else {
        "Confirmed for every pump"
      }
  })
}

test "an old clearance doesn't come back for words that have since been objected to" {
  play(() => {
    (works, eva) = mistyped_works()
    vouch(eva, works.section, [needs_rewrite(:original, "It's 21 Nm.")])
    vouch(eva, works.section, [overturned(:original)])
    move(works.wren, works.section, 500, 5000)
    expect band_of(works) == "Confirmed up to 499 · Unchecked from 500 to 4999 · Wrong from 5000"
  })
}

// ## Objections
// A pump keeps its own, and gets those of the wording that it joins.

// Gives the pump's words, and then the note of each objection above them.
fn words_and_notes(works: Works, serial: Serial) -> List<Text> {
  page = page_of(works, serial)
  [copy page.text] + page.objections.map(check => {
    note = check.verdict?.note else ""
    if check.objection?.is_revised_since == true { "{note} (revised since)" } else { note }
  })
}

test "a pump that's moved keeps its warning, until an engineer says why it's answered" {
  play(() => {
    (works, eva) = mistyped_works()
    vouch(eva, works.section, [needs_rewrite(:original, "It's 36 Nm.")], from: 500)
    move(works.wren, works.section, 500, 5000)
    expect band_of(works) == "Confirmed up to 499 · Wrong from 500"
    page = page_of(works, 500)
    expect page.objections.map(it => it.verdict?.note else "") == ["It's 36 Nm."]
    expect page_of(works, 499).objections.is_empty()
    expect vouch(eva, works.section, [still_right(:original)]) fails e
      and e.message == "Original design: add a note that says why."

    // The answer is on revision 1, and the objection was on revision 2.
    vouch(eva, works.section, [overturned(:original)])
    expect band_of(works) == "Confirmed up to 4999 · Wrong from 5000"
  })
}

test "an objection can be answered on a wording whose parts and first pump it has nothing to do with" {
  play(() => {
    (works, eva) = split_works()
    change = log_change(works.eli, works.seal, 100)
    vouch(eva, works.section, [needs_rewrite(:change(change), "It leaks.")], from: 5000)
    works.eli.send(Server.changes.withdraw(change, "A typo"))
    vouch(eva, works.section, [still_right(:original)])
    move(works.wren, works.section, 5000, 6000)
    expect band_of(works) == "Confirmed up to 4999 · Wrong from 5000"
    vouch(eva, works.section, [overturned(:change(1)), overturned(:change(change))])
    expect band_of(works) == "Confirmed up to 5999 · Wrong from 6000"
  })
}

test "pumps that get back words which were wrong for them are warned again, until that's answered" {
  play(() => {
    (works, eva) = mistyped_works()
    vouch(eva, works.section, [still_right(:original), overturned(:change(1))], from: 500)
    if each(false, true) { move(works.wren, works.section, 500, 4000) }
    move(works.wren, works.section, 4500, 6000)
    warned = "Confirmed up to 4999 · Wrong from 5000 to 5999 · Confirmed from 6000"
    expect band_of(works) == warned and to_do_count(works.wren) == 1
    page = page_of(works, 5000)
    expect page.objections.map(it => it.verdict?.note else "") == ["It has no spring now."]

    // Not even moving it back takes a warning off.
    move(works.wren, works.section, 6000, 5000)
    expect band_of(works) == warned and to_do_count(eva) == 1
    vouch(eva, works.section, [overturned(:change(1))], from: 5000)
    expect band_of(works) == "Confirmed for every pump"
  })
}

test "an objection that both wordings have answered isn't handed over" {
  play(() => {
    (works, eva) = objected_works()
    start_wording(works.wren, works.section, 6000, "Tighten to 35 Nm.")
    vouch(eva, works.section, [overturned(:change(1))])
    vouch(eva, works.section, [still_right(:original), overturned(:change(1))], from: 6000)
    move(works.wren, works.section, 6000, 7000)
    expect band_of(works)
      == "Confirmed up to 5999 · Unchecked from 6000 to 6999 · Confirmed from 7000"
  })
}

test "pumps that get words which two engineers objected to are warned, until that's answered"
    with test_tabs {
  play(() => {
    (works, eva) = objected_works()
    start_wording(works.wren, works.section, 6000, "Tighten to 35 Nm.")
    vouch(eva, works.section, [still_right(:original), overturned(:change(1))], from: 6000)
    vouch(eva, works.section, [needs_rewrite(:change(1), "Agreed")])
    is_withdrawn = each(true, false)
    if is_withdrawn { works.eli.send(Server.changes.withdraw(1, "A typo")) }
    move(works.wren, works.section, 6000, 7000)
    expect band_of(works) == "Confirmed up to 4999 · Wrong from 5000 to 6999 · Confirmed from 7000"
    expect words_and_notes(works, 6500) == ["Tighten to 20 Nm.", "Agreed"]
    tab = eva.open_tab("/pumps/6500/manual")
    expect tab.has_text(css(".objection"), "DC-1 was withdrawn") == is_withdrawn

    vouch(eva, works.section, [overturned(:change(1))])
    expect band_of(works) == "Confirmed for every pump"
  })
}

test "moved pumps get the objections of all the wording's pumps, and not just of the nearest"
    with test_tabs {
  play(() => {
    works = open_works()
    vouch(works.eli, works.section, [needs_rewrite(:original, "A leaks")])
    start_wording(works.wren, works.section, 3000, "B")
    start_wording(works.wren, works.section, 4000, "C")
    vouch(works.eli, works.section, [needs_rewrite(:original, "B leaks")], from: 3000)
    move(works.wren, works.section, 3000, 3500)
    move(works.wren, works.section, 4000, 5000)
    vouch(works.eli, works.section, [overturned(:original)], from: 3500)
    move(works.wren, works.section, 3500, 4500)
    expect band_of(works) == "Wrong up to 4499 · Confirmed from 4500 to 4999 · Wrong from 5000"
    expect works.eli.open_tab("/pumps/4000").texts(css(".objection p")) == ["A leaks"]
  })
}

test "a wording that's moved off all of its pumps and back still has its objection" {
  play(() => {
    (works, eva) = (open_works(), invited("Eva", :engineer).0)
    start_wording(works.wren, works.section, 1000, "B")
    start_wording(works.wren, works.section, 2000, "C")
    vouch(works.eli, works.section, [needs_rewrite(:original, "B leaks")], from: 1000)
    move(works.wren, works.section, 1000, 500)
    expect band_of(works) == "Unchecked up to 499 · Wrong from 500 to 1999 · Unchecked from 2000"
    move(works.wren, works.section, 2000, 1000)
    vouch(eva, works.section, [overturned(:original)], from: 1000)
    move(works.wren, works.section, 1000, 2000)
    expect band_of(works) == "Unchecked up to 499 · Wrong from 500 to 1999 · Confirmed from 2000"
    expect words_and_notes(works, 1500) == ["B", "B leaks"]

    expect vouch(eva, works.section, [still_right(:original)], from: 500) fails e
      and e.message == "Original design: add a note that says why."
    vouch(eva, works.section, [overturned(:original)], from: 500)
    expect band_of(works) == "Unchecked up to 499 · Confirmed from 500"
  })
}

test "moved pumps get an objection that wasn't given for them, even over a withdrawn change" {
  play(() => {
    works = open_works()
    vouch(works.eli, works.section, [still_right(:original)])
    start_wording(works.wren, works.section, 500, "Tighten to 35 Nm.")
    change = log_change(works.eli, works.seal, 100)
    vouch(works.eli, works.section, [needs_rewrite(:change(change), "It leaks.")])
    works.eli.send(Server.changes.withdraw(change, "A typo"))
    move(works.wren, works.section, 500, 5000)
    expect band_of(works) == "Confirmed up to 99 · Wrong from 100 to 4999 · Unchecked from 5000"
  })
}

test "a moved pump shows the objection to the words that it has, or failing that the latest"
    with test_tabs {
  play(() => {
    (works, eva) = mistyped_works()
    vouch(eva, works.section, [needs_rewrite(:change(1), "It's 36 Nm.")], from: 500)
    move(works.wren, works.section, 500, 6000)
    expect words_and_notes(works, 4999) == ["Tighten to 20 Nm."]
    expect words_and_notes(works, 5500) == ["Tighten to 20 Nm.", "It has no spring now."]
    expect words_and_notes(works, 6000) == ["Tighten to 35 Nm.", "It's 36 Nm."]
    expect works.wren.open_tab("/to-do").texts(css(".job-rewrite .range"))
      == ["Pumps 1 to 5999", "Pumps from 6000"]

    reword(works.wren, works.section, "Tighten to 21 Nm.")
    expect words_and_notes(works, 5500) == ["Tighten to 21 Nm.", "It's 36 Nm. (revised since)"]
  })
}

test "a pump's note follows its words through moves and a new wording, and it stays wrong" {
  play(() => {
    (works, eva) = (open_works(), invited("Eva", :engineer).0)
    start_wording(works.wren, works.section, 1000, "35 Nm")
    vouch(eva, works.section, [needs_rewrite(:original, "Eva's")], from: 1000)
    vouch(works.eli, works.section, [needs_rewrite(:original, "Eli's")])
    expect words_and_notes(works, 1500) == ["35 Nm", "Eva's"]
      and band_of(works) == "Wrong for every pump"
    move(works.wren, works.section, 1000, 2000)
    expect words_and_notes(works, 1500) == ["Tighten to 20 Nm.", "Eli's"]
    expect band_of(works) == "Wrong for every pump"
    move(works.wren, works.section, 2000, 1000)
    expect words_and_notes(works, 1500) == ["35 Nm", "Eva's"]
      and band_of(works) == "Wrong for every pump"

    start_wording(works.wren, works.section, 1200, "40 Nm")
    expect words_and_notes(works, 1100) == ["35 Nm", "Eva's"]
    expect words_and_notes(works, 1500) == ["40 Nm", "Eli's (revised since)"]
    expect words_and_notes(works, 2000) == ["40 Nm", "Eva's (revised since)"]
    expect band_of(works) == "Wrong for every pump"
  })
}

// ## On the screens

test "a row shows each range's own verdict, and a report only its pump's" with test_tabs {
  play(() => {
    (works, eva) = mistyped_works()
    vouch(eva, works.section, [needs_rewrite(:original, "It's 36 Nm.")], from: 500)
    move(works.wren, works.section, 500, 1000)
    vouch(eva, works.section, [needs_rewrite(:original, "It's 37 Nm.")], from: 1000)
    move(works.wren, works.section, 1000, 2000)
    ranges: List<Text> = [
      "Pumps 1 to 499: Cleared",
      "Pumps 500 to 999: Rewrite needed",
      "Pumps 1000 to 1999: Rewrite needed",
    ]
    tab = eva.open_tab("/sections/{works.section}")
    expect tab.texts(css(".checks .badge"))
      == ["Rewrite needed", "Rewrite needed", "Rewrite needed"]
    expect tab.texts(css(".check-range > small")) == ranges
    tab.visit("/to-do")
    expect tab.texts(css(".check-range > small")) == ranges[1..]
    tab.click("Check in on 4.2: Pumps 1 to 1999")
    expect tab.texts(css(".check-range > small")) == ranges
    expect tab.texts(css(".objection p")) == ["It's 36 Nm.", "It's 37 Nm."]
    for (serial, notes) in [(499, ""), (999, "It's 36 Nm."), (1000, "It's 37 Nm.")] {
      tab.visit("/pumps/{serial}")
      expect tab.texts(css(".objection p")).join(" ") == notes
    }
  })
}

test "the band shows a warning that a move has left far from any pin or mark" with test_tabs {
  play(() => {
    (works, eva) = mistyped_works()
    vouch(eva, works.section, [needs_rewrite(:original, "It's 36 Nm.")], from: 500)
    move(works.wren, works.section, 500, 5000)
    start_wording(works.wren, works.section, 5100, "Tighten to 40 Nm.")
    tab = eva.open_tab(each(Text("/"), "/sections/{works.section}"))
    expect ["confirmed", "wrong"].map(it => tab.count(css(".band .run.is-{it}"))) == [1, 1]
  })
}

// ## At the same moment

test "a verdict that races a move is for the pumps that were read, or is refused" {
  play(() => {
    (works, eva) = mistyped_works()
    objecting = Server.verdicts.check_in(works.section, 1, unmoved(2), Seen.of(2), [
      needs_rewrite(:original, "No."),
    ])
    (earlier, later) = neighbors(eva, works.section, 500)
    moving = Server.moves.move(works.section, earlier, later, 5000, "Typo")
    simulate(only: [], () => {
      saved = tasks.map_index(2, i => {
        reply = if i == 0 { eva.post_call(objecting) } else { works.wren.post_call(moving) }
        reply.status() < 300
      })

      expect saved[1]
      expect band_of(works)
        == if saved[0] { "Wrong for every pump" } else { "Confirmed up to 4999 · Wrong from 5000" }
      verdicts_given = eva.send(Server.history.of_section(works.section)).revisions[0].verdicts
      expect verdicts_given[2..].map(it => it.pumps.label()).join("")
        == if saved[0] { "Pumps 1 to 499" } else { "" }
    })
  })
}
