// The page where an engineer checks in. verdicts.tests has what the server accepts from it.
import test_tabs { BrowserTab, css }
import server/scenarios { TestClient, becomes_true, wait }
import ../share/findings { Finding, Subject }
import ./changes
import ./helpers {
  Works, add_section, band_of, busy_works, describe_only, log_change, mistyped_works, move,
  needs_rewrite, objected_works, open_works, overturned, revise, reword, split_works, start_wording,
  still_right, to_do_count, vouch,
}
import ./history
import ./main { play }
import ./parts { PartDetails }
import ./people { invited }
import ./verdicts { Answer }

with scenarios, test_tabs

const note = "20 Nm cracks the new casing"

// The seal changes at 1000 (DC-1) and 2000 (DC-2). This also returns Eva, who is another engineer.
fn changed_works() -> (Works, TestClient) {
  works = open_works()
  for serial in [1000, 2000] { _ = log_change(works.eli, works.seal, serial) }
  (works, invited("Eva", :engineer).0)
}

fn open_check_in(engineer: TestClient, id: Str) -> BrowserTab {
  tab = engineer.open_tab("/sections/{id}")
  tab.click("Check in")
  tab
}

// Eli objects over DC-1, and marks the rest still right.
fn filled_check_in(works: Works) -> BrowserTab {
  tab = open_check_in(works.eli, works.section)
  tab.click("DC-1: Needs a rewrite")
  tab.type("Note on DC-1", note)
  tab.click("Mark the rest still right")
  tab
}

fn is_chosen(tab: BrowserTab, choice: Str) -> Bool {
  tab.attribute(choice, "aria-pressed") == "true"
}

const save = css("form footer .primary")

// ## Giving verdicts

test "an engineer objects to one change, skips another and clears the rest" {
  play(() => {
    works = open_works()
    for serial in [300, 200, 100] { _ = log_change(works.eli, works.seal, serial) }
    tab = open_check_in(works.eli, works.section)
    tab.click("DC-1: Needs a rewrite")
    tab.type("Note on DC-1", "It's 25 Nm now.")
    tab.click("Mark the rest still right")
    tab.click("DC-2: Still right")
    tab.click("Save 3 verdicts")
    expect tab.is_visible("Confirmed up to 199 · Unchecked from 200 to 299 · Wrong from 300")
    expect tab.is_visible("It's 25 Nm now.")

    // An objection isn't one of "the rest".
    tab.click("Check in")
    tab.click("Mark the rest still right")
    tab.click("Save 1 verdict")
    expect tab.is_visible("Confirmed up to 299 · Wrong from 300")
  })
}

test "a verdict is saved once, whatever the network does" {
  play(() => {
    works = open_works()
    tab = open_check_in(works.eli, works.section)
    tab.click("Original design: Still right")
    tab.set_network(each(:lost_request(1), :lost_reply(1), :repeat(5s)))
    tab.click("Save 1 verdict")
    wait(45s)
    expect tab.count(css(".past-verdict")) == 1
  })
}

test "a section's writer isn't offered a check-in, and is told why if they go there" {
  play(() => {
    works = open_works()
    (both, _) = invited("Bo", :engineer_writer)
    reword(both, works.section, "Tighten to 25 Nm.")
    for (person, why) in [(both, "You wrote this section"), (invited("Rae").0, "Only engineers")] {
      tab = person.open_tab("/sections/{works.section}")
      expect not tab.is_visible("Check in")
      tab.visit("/sections/{works.section}/check?revision=2")
      expect tab.has_text(css(".alert"), why) and not tab.is_visible("Your verdicts")
    }
  })
}

test "every link to a check-in opens the latest revision, and its writer gets none" {
  play(() => {
    works = open_works()
    (both, _) = invited("Bo", :engineer_writer)
    _ = log_change(works.eli, works.seal, 100)
    reword(both, works.section, "Tighten to 25 Nm.")
    address: Text = each("/to-do", "/changes/1", "/sections/{works.section}")
    link = css("a", text: "Check in")
    expect both.open_tab(address).count(link) == 0
    tab = works.eli.open_tab(address)
    tab.click(link)
    expect tab.texts(css(".manual-page p")) == ["Tighten to 25 Nm."]
  })
}

test "after a move, the objection is for an engineer to answer on the second wording" {
  play(() => {
    (works, eva) = mistyped_works()
    move(works.wren, works.section, 500, 5000)
    expect (to_do_count(works.wren), to_do_count(eva)) == (0, 1)
    (address, link) = each(
      (Text("/to-do"), "Check in on 4.2"),
      (Text("/changes/1"), "Check in on 4.2 Replacing the seal"),
      ("/sections/{works.section}", "Check in"),
    )
    tab = eva.open_tab(address)
    tab.click("{link}: Pumps from 5000")
    expect tab.texts(css(".manual-page p")) == ["Tighten to 35 Nm."]
    expect tab.texts(css(".built-in h3")) == ["Built in by serial 5000"]
    expect tab.texts(css(".built-in .check-heading small"))
      == ["The parts as they were first built", "DC-1 · from serial 5000"]
    tab.click("Original design: Still right")
    tab.click("DC-1: Still right")
    tab.type("Note on DC-1", "I tried it.")
    tab.click("Save 2 verdicts")
    expect tab.is_visible("Confirmed for every pump")
    expect (to_do_count(works.wren), to_do_count(eva)) == (0, 0)
  })
}

// ## What there is to read

test "taking a part off a section doesn't hide the objection to it from the next engineer" {
  play(() => {
    works = open_works()
    revise(works.wren, works.section, typed => { typed.part_ids.push(works.impeller) })
    change = log_change(works.eli, works.impeller, 300)
    vouch(works.eli, works.section, [
      still_right(:original),
      needs_rewrite(:change(change), "That torque cracks the new impeller."),
    ])

    revise(works.wren, works.section, typed => { typed.part_ids = [copy works.seal] })
    tab = open_check_in(invited("Eva", :engineer).0, works.section)
    expect tab.texts(css(".objection p")) == ["That torque cracks the new impeller."]
  })
}

test "a check-in says which rows are only there for their objection" {
  play(() => {
    (works, eva) = objected_works()
    is_dropped = each(true, false)
    revise(works.wren, works.section, typed => {
      if is_dropped { typed.part_ids = [copy works.impeller] } else { typed.title = "Seals" }
    })

    tab = eva.open_tab("/sections/{works.section}/check?revision=2")
    expect tab.has_text(css("form"), "This change no longer counts here") == is_dropped
  })
}

test "a check-in compares with, and recalls, only what was checked for its own pumps" {
  play(() => {
    (works, eva) = objected_works()
    start_wording(works.wren, works.section, 5000, "Tighten to 35 Nm.")
    vouch(eva, works.section, [needs_rewrite(:original, "It's 21 Nm.")])
    reword(works.wren, works.section, "Tighten to 21 Nm.")
    vouch(eva, works.section, [overturned(:original)])
    reword(works.wren, works.section, "Tighten to 36 Nm.", pump: 5000)
    tab = eva.open_tab("/sections/{works.section}/check?revision=4&from=5000")
    expect tab.is_visible("Edits since revision 1")
    expect tab.texts(css(".verdict p")) == ["It has no spring now."]
    expect tab.has_text(css("form"), "“Still right” on an earlier revision")
  })
}

test "a check-in recalls a pump's last verdict, and not an answered objection on a higher revision" {
  play(() => {
    (works, eva) = mistyped_works()
    reword(works.wren, works.section, "Tighten to 21 Nm.")
    vouch(eva, works.section, [needs_rewrite(:original, "It's 22 Nm.")])
    move(works.wren, works.section, 500, 400)
    vouch(eva, works.section, [overturned(:original), overturned(:change(1))], from: 400)
    reword(works.wren, works.section, "Tighten to 36 Nm.", pump: 400)
    tab = eva.open_tab("/sections/{works.section}")
    tab.click("Check in: Pumps from 400")
    expect tab.texts(css(".verdict p")) == ["I tried it.", "I tried it."]
  })
}

test "swapping a part for another with the same name shows as an edit" {
  play(() => {
    works = busy_works()
    other_seal = works.wren.send(Server.parts.add(PartDetails { code: "LS-40", name: "Seal" }))
    revise(works.wren, works.section, typed => { typed.part_ids = [copy other_seal] })
    tab = works.eli.open_tab("/sections/{works.section}/check?revision=2")
    tab.click("Edits since revision 1")
    expect not tab.is_visible("No changes")
    expect tab.texts(css("del")).join("").contains("200")
    expect tab.texts(css("ins")).join("").contains("40")
  })
}

// ## A revision or a move meanwhile

test "a revision doesn't slip under an open check-in, which has to be answered again" {
  play(() => {
    works = open_works()
    vouch(works.eli, works.section, [needs_rewrite(:original, "It's 25 Nm.")])
    tab = open_check_in(works.eli, works.section)
    tab.click("Original design: Still right")
    tab.type("Note on Original design", "I tried it.")
    reword(works.wren, works.section, "Tighten to 25 Nm.")
    expect becomes_true(15s, () => tab.is_disabled("Save 1 verdict"))
    expect tab.is_visible("Tighten to 20 Nm.")

    tab.click("Read revision 2")
    expect tab.is_visible("Tighten to 25 Nm.") and tab.is_disabled("Save 0 verdicts")
    expect tab.has_text(css(".objection"), "The section has been revised since")
    tab.click("Edits since revision 1")
    expect tab.has_text(css("ins"), "25")
    tab.click("Original design: Still right")
    expect tab.value("Note on Original design") == "I tried it."
    tab.click("Save 1 verdict")
    expect band_of(works) == "Confirmed for every pump"
  })
}

test "a verdict that a revision overtakes on its way is refused, and says so" {
  play(() => {
    works = open_works()
    tab = open_check_in(works.eli, works.section)
    tab.click("Original design: Still right")
    tab.set_network(:late_request(2s))
    tab.click("Save 1 verdict")
    reword(works.wren, works.section, "Tighten to 200 Nm.")
    expect becomes_true(15s, () => tab.has_text(css("body"), "so nothing was saved"))
    expect band_of(works) == "Unchecked for every pump"
  })
}

test "a check-in is on one wording, and has to be opened again if another is revised" {
  play(() => {
    (works, eva) = split_works()
    tab = eva.open_tab("/sections/{works.section}")
    tab.click("Check in: Pumps from 5000")
    tab.click("DC-1: Needs a rewrite")
    tab.type("Note on DC-1", "It's 36 Nm.")
    reword(works.wren, works.section, "Tighten to 21 Nm.")
    expect becomes_true(15s, () => tab.is_disabled("Save 1 verdict"))
    expect tab.has_text(css(".alert"), "revised after you opened it")

    tab.click("Read revision 2 again")
    expect tab.texts(css(".manual-page p")) == ["Tighten to 35 Nm."]
    expect tab.is_disabled("Save 0 verdicts")
    tab.click("DC-1: Needs a rewrite")
    tab.click("Save 1 verdict")
    expect band_of(works) == "Unchecked up to 4999 · Wrong from 5000"
  })
}

test "a check-in that's open during a move has to be read again, and keeps its notes" {
  play(() => {
    (works, eva) = mistyped_works()
    (before, after, revision) =
      each(("Pumps 1 to 499", "Pumps 1 to 4999", 1), ("Pumps from 500", "Pumps from 5000", 2))
    tab = eva.open_tab("/sections/{works.section}")
    tab.click("Check in: {before}")
    tab.click("Original design: Needs a rewrite")
    tab.type("Note on Original design", "Too tight.")
    move(works.wren, works.section, 500, 5000)
    expect becomes_true(15s, () => tab.is_disabled("Save 1 verdict"))
    expect tab.has_text(css(".alert"), "was moved after you opened it")

    tab.click("Read revision {revision} again")
    expect tab.texts(css("hgroup b")) == [Text(after)] and tab.is_disabled("Save 0 verdicts")
    tab.click("Original design: Needs a rewrite")
    tab.click("Save 1 verdict")
    expect band_of(works)
      == if revision == 1 {
        "Wrong for every pump"
      } else {
        "Confirmed up to 4999 · Wrong from 5000"
      }
  })
}

test "a link to a revision that's yet to be written takes no verdicts for it" {
  play(() => {
    works = open_works()
    tab = works.eli.open_tab("/sections/{works.section}/check?revision=2")
    expect not tab.is_visible("Original design: Still right")
    expect tab.has_text(css(".alert"), "There's no revision 2")
    reword(works.wren, works.section, "Hit it.")
    expect becomes_true(15s, () => tab.is_visible("Hit it."))
    expect tab.is_disabled("Save 0 verdicts")
  })
}

test "a link to a wording that's yet to be started takes no verdicts for it" {
  play(() => {
    (works, eva) = objected_works()
    tab = eva.open_tab("/sections/{works.section}/check?revision=1&from=5000")
    expect tab.has_text(css(".alert"), "There's no such wording") and tab.count(css("form")) == 0
    start_wording(works.wren, works.section, 5000, "Tighten to 35 Nm.")
    expect becomes_true(15s, () => tab.is_visible("Read revision 2"))
    expect tab.count(css("form")) == 0
  })
}

type LinkedRevision = Int where 0 <= it <= 3
type Step = open(LinkedRevision) | choose | revise | read_the_latest | reload

test "however a check-in is reached, a verdict is saved on the words that it was chosen beside" (
  first: LinkedRevision,
  steps: [Step; 6],
) {
  set_time_limit(5m)
  play(() => {
    works = open_works()
    tab = works.eli.open_tab("/sections/{works.section}/check?revision={first}")
    (choice, link) = ("Original design: Still right", css("a", showing: "Read revision"))
    var chosen_beside = List<Text>()
    for i, step in steps {
      match step {
        :open(revision) => tab.visit("/sections/{works.section}/check?revision={revision}")
        :choose => if tab.is_visible(choice) and tab.attribute(choice, "aria-pressed") != "true" {
          tab.click(choice)
          chosen_beside = tab.texts(css(".manual-page p"))
        }
        :revise => reword(works.wren, works.section, "Wording {i}")
        :read_the_latest => if tab.count(link) == 1 { tab.click(link) }
        :reload => tab.reload()
      }

      wait(2s)
    }

    if tab.is_visible("Save 1 verdict") and tab.is_enabled("Save 1 verdict") {
      tab.click("Save 1 verdict")
      revisions = works.eli.send(Server.history.of_section(works.section)).revisions
      vouched_for = revisions.filter(it => not it.verdicts.is_empty()).map(it => it.text)
      expect vouched_for == chosen_beside
    }
  })
}

// ## A colleague's check-in

test "a colleague's verdict that arrives on an open check-in stops it once" {
  play(() => {
    works = open_works()
    tab = open_check_in(works.eli, works.section)
    tab.click("Original design: Still right")
    tab.type("Note on Original design", "I tried it.")
    vouch(invited("Eva", :engineer).0, works.section, [needs_rewrite(:original, "It's 25 Nm.")])
    wait(15s)
    expect tab.is_visible("It's 25 Nm.")
    tab.click("Save 1 verdict")
    expect band_of(works) == "Wrong for every pump"
    tab.click("Save 1 verdict")
    expect band_of(works) == "Confirmed for every pump"
  })
}

test "a colleague's check-in that overtakes a save stops it just once" {
  play(() => {
    (works, eva) = changed_works()
    tab = filled_check_in(works)
    tab.set_network(:late_request(2s))
    tab.click(save)
    vouch(eva, works.section, [overturned(:original)])
    wait(15s)
    tab.set_network(:ok)
    expect tab.has_text(css("form"), "Another engineer has just checked in")
    expect band_of(works) == "Confirmed up to 999 · Unchecked from 1000"
    tab.click("Save 3 verdicts")
    expect band_of(works) == "Confirmed up to 999 · Wrong from 1000"
  })
}

// ## A row that leaves

test "a withdrawal that takes a chosen row away is shown with its note, and stops the save once" {
  play(() => {
    (works, eva) = changed_works()
    tab = filled_check_in(works)
    is_seen_first = each(true, false)
    if not is_seen_first {
      tab.set_network(:late_request(2s))
      tab.click(save)
    }

    eva.send(Server.changes.withdraw(1, "A typo"))
    wait(15s)
    tab.set_network(:ok)
    expect tab.has_text(css("form"), "DC-1 was withdrawn") and tab.has_text(css("form"), note)
    if is_seen_first { tab.click(save) }
    expect tab.has_text(css("form"), "Nothing was saved") and tab.has_text(css("form"), note)
    expect band_of(works) == "Unchecked for every pump"
    expect is_chosen(tab, "Original design: Still right") and is_chosen(tab, "DC-2: Still right")

    tab.click("DC-2: Needs a rewrite")
    tab.type("Note on DC-2", "So does this.")
    tab.click("Save 2 verdicts")
    expect band_of(works) == "Confirmed up to 1999 · Wrong from 2000"
  })
}

test "a row that leaves with no verdict chosen stops nothing" {
  play(() => {
    (works, eva) = changed_works()
    tab = filled_check_in(works)
    tab.click("DC-1: Needs a rewrite")
    eva.send(Server.changes.withdraw(1, "A typo"))
    wait(15s)
    expect not tab.has_text(css("form"), "DC-1")
    tab.click("Save 2 verdicts")
    expect band_of(works) == "Confirmed for every pump"
  })
}

test "a chosen row that leaves as a colleague answers its objection stops the save just once" {
  play(() => {
    (works, eva) = objected_works()
    is_withdrawn = each(true, false)
    if not is_withdrawn { describe_only(works, works.impeller) }
    tab = open_check_in(works.eli, works.section)
    tab.click("DC-1: Needs a rewrite")
    tab.type("Note on DC-1", note)
    tab.click("Original design: Still right")
    if is_withdrawn { eva.send(Server.changes.withdraw(1, "A typo")) }
    wait(15s)
    expect tab.value("Note on DC-1") == note and tab.count(css("form .alert")) == 0

    vouch(eva, works.section, [overturned(:change(1))])
    wait(15s)
    why = if is_withdrawn { "was withdrawn" } else { "isn't about this wording's parts" }
    expect tab.has_text(css("form"), "DC-1 {why}, and the objection over it has been answered")
    tab.click("Save 1 verdict")
    expect tab.has_text(css("form"), "Nothing was saved") and tab.has_text(css("form"), note)
    tab.click("Save 1 verdict")
    expect tab.address() == "/sections/{works.section}"
    expect band_of(works) == "Confirmed for every pump"
  })
}

// ## Reading a change

// A change's screen has a link to the check-in too.
fn come_back(tab: BrowserTab, is_by_link: Bool) {
  if is_by_link { tab.click(css("a", text: "Check in")) } else { tab.back() }
  wait(2s)
}

test "an engineer who reads a change comes back to their choices and notes" {
  play(() => {
    (works, _) = changed_works()
    tab = filled_check_in(works)
    tab.click("DC-2")
    expect tab.is_visible("Seal (MS-200), from serial 2000")
    come_back(tab, is_by_link: each(false, true))
    for choice in ["Original design: Still right", "DC-1: Needs a rewrite", "DC-2: Still right"] {
      expect is_chosen(tab, choice)
    }

    expect tab.value("Note on DC-1") == note and not tab.is_visible("Dismiss")
    tab.click("Save 3 verdicts")
    expect band_of(works) == "Confirmed up to 999 · Wrong from 1000"
  })
}

test "choices can't be saved on words or pumps that changed while the engineer was reading" {
  play(() => {
    (works, _) = changed_works()
    start_wording(works.wren, works.section, 3000, "Tighten to 35 Nm.")
    tab = works.eli.open_tab("/sections/{works.section}")
    tab.click("Check in: Pumps 1 to 2999")
    tab.click("DC-1: Needs a rewrite")
    tab.type("Note on DC-1", note)
    tab.click("DC-2")
    if each(false, true) {
      reword(works.wren, works.section, "Tighten to 21 Nm.")
    } else {
      move(works.wren, works.section, 3000, 4000)
    }

    wait(15s)
    if each(false, true) {
      come_back(tab, is_by_link: false)
      expect tab.is_disabled("Save 1 verdict")
      tab.click(css("a", showing: "Read revision"))
    } else {
      tab.click(css("li:first-child a", text: "Check in"))
    }

    expect tab.is_disabled("Save 0 verdicts")
    tab.click("DC-1: Needs a rewrite")
    expect tab.value("Note on DC-1") == note
  })
}

test "a withdrawal or a colleague's check-in stops the save, though it came while they were away" {
  play(() => {
    (works, eva) = changed_works()
    tab = filled_check_in(works)
    tab.click("DC-2")
    is_withdrawn = each(false, true)
    if is_withdrawn {
      eva.send(Server.changes.withdraw(1, "A typo"))
    } else {
      vouch(eva, works.section, [overturned(:change(2))])
    }

    come_back(tab, is_by_link: each(false, true))
    tab.click(save)
    why = if is_withdrawn { "DC-1 was withdrawn" } else { "Another engineer has just checked in" }
    expect tab.has_text(css("form"), why) and band_of(works) == "Unchecked for every pump"
    tab.click(save)
    expect band_of(works)
      == if is_withdrawn {
        "Confirmed for every pump"
      } else {
        "Confirmed up to 999 · Wrong from 1000"
      }
  })
}

test "choices and notes end with Save or Cancel" {
  play(() => {
    (works, _) = changed_works()
    tab = filled_check_in(works)
    tab.click(each("Save 3 verdicts", "Cancel"))
    tab.click("Check in")
    expect tab.is_disabled("Save 0 verdicts")
    tab.click("DC-1: Needs a rewrite")
    expect tab.value("Note on DC-1") == ""
  })
}

test "choices and notes don't turn up on another wording, or another section" {
  play(() => {
    (works, _) = changed_works()
    _ = add_section(works.wren, "5", "Packing", [copy works.seal])
    start_wording(works.wren, works.section, 3000, "Tighten to 35 Nm.")
    tab = works.eli.open_tab("/changes/1")
    tab.click("Check in on 4.2 Replacing the seal: Pumps 1 to 2999")
    tab.click("DC-1: Needs a rewrite")
    tab.type("Note on DC-1", note)
    tab.click("DC-1")
    tab.click(each("Check in on 4.2 Replacing the seal: Pumps from 3000", "Check in on 5 Packing"))
    expect tab.is_disabled("Save 0 verdicts")
    tab.click("DC-1: Needs a rewrite")
    expect tab.value("Note on DC-1") == ""
  })
}

// ## Whatever happens meanwhile

// Row 0 is the original design, and the others are changes.
type Row = Int where 0 <= it <= 2

type News = withdrawal(Row) | colleague(Row, Finding) | revision

// To `wander` is to go to another screen while there's news, and come back by Back or by links.
type Happening =
  | choose(Row, Finding)
  | news(News)
  | wander(to: Row, meanwhile: News?, is_back_by_link: Bool)
  | pause
  | press_save

fn subject_of(row: Row) -> Subject {
  if row == 0 { :original } else { :change(row) }
}

// Eli's tab, and the verdicts that Eli takes it to hold, each with its note.
data Sitting {
  works: Works,
  eva: TestClient,
  tab: BrowserTab,
  expected: Map<Subject, Answer> = Map(),
  note_count: Int = 0,
}

fn Sitting.choose(edit self, subject: Subject, finding: Finding) {
  choice = "{subject.label()}: {finding.label}"
  if not @tab.is_visible(choice) { return }
  if not is_chosen(@tab, choice) { @tab.click(choice) }
  @note_count += 1
  answer = Answer { subject, finding, note: "Note {@note_count}." }
  @tab.type("Note on {subject.label()}", answer.note)
  @expected[subject] = answer
}

fn Sitting.can_save(self) -> Bool { @tab.is_visible(save) and @tab.is_enabled(save) }

fn Sitting.saved(self) -> Map<Subject, Answer> {
  revisions = @eva.send(Server.history.of_section(@works.section)).revisions
  own = revisions.flat_map(it => it.verdicts.filter(past => past.verdict.engineer == "Eli"))
  Map.of(
    own,
    it => (
      it.verdict.subject,
      Answer { subject: it.verdict.subject, finding: it.verdict.finding, note: it.verdict.note },
    ),
  )
}

// Returns whether anything was saved. Eli gives up on a verdict only when a save has been stopped,
// and the form names its step and shows its note, but has no row for it.
fn Sitting.press_save(edit self) -> Bool {
  if not @can_save() { return false }
  @tab.click(save)
  if not @saved().is_empty() {
    expect @saved() == @expected
    return true
  }

  for subject, answer in copy @expected {
    if @tab.is_visible("{subject.label()}: Still right") { continue }
    expect @tab.has_text(css("form"), subject.label()) and @tab.has_text(css("form"), answer.note)
    _ = @expected.swap_remove(subject)
  }

  false
}

// Other people's calls may be refused, as for a change that has already been withdrawn.
fn Sitting.bring_about(edit self, news: News) {
  match news {
    :withdrawal(row) => _ = @eva.post_call(Server.changes.withdraw(row, "A typo"))
    :colleague(row, finding) => {
      answer = Answer { subject: subject_of(row), finding, note: "Eva's" }
      vouch(@eva, @works.section, [answer]) catch e { expect e.kind is :invalid }
    }
    :revision => {
      revise(@works.wren, @works.section, typed => { typed.text = "{typed.text} Again." })
      @expected.clear()
      wait(15s)
    }
  }
}

fn Sitting.wander(edit self, to: Row, meanwhile: News?, is_back_by_link: Bool) {
  link = subject_of(to).label()
  @tab.click(if @tab.count(css("form a", text: link)) == 1 { link } else { "Parts" })
  if meanwhile is some(news) { @bring_about(news) }
  if is_back_by_link {
    for step in ["Board", "4.2 Replacing the seal", "Check in"] { @tab.click(step) }
  } else {
    come_back(@tab, is_by_link: false)
  }
}

// Each row shows what Eli chose and typed on these words, and nothing else is chosen.
fn Sitting.compare_rows(self) {
  for subject in [0, 1, 2].map(row => subject_of(row)) {
    (label, answer) = (subject.label(), @expected.get(subject))
    if not @tab.is_visible("{label}: Still right") { continue }
    for finding in Finding.all {
      expect is_chosen(@tab, "{label}: {finding.label}") == (answer?.finding == finding)
    }

    if answer is some(it) { expect @tab.value("Note on {label}") == it.note }
  }
}

// Returns whether that ended the check-in.
fn Sitting.play(edit self, happening: Happening) -> Bool {
  match happening {
    :choose(row, finding) => @choose(subject_of(row), finding)
    :news(news) => @bring_about(news)
    :wander(to, meanwhile, is_back_by_link) => @wander(to, meanwhile, is_back_by_link)
    :pause => wait(15s)
    :press_save => if @press_save() { return true }
  }

  new_words = css("a", showing: "Read revision")
  if @tab.count(new_words) == 1 {
    expect not @can_save()
    @tab.click(new_words)
  }

  @compare_rows()
  false
}

test "a check-in saves every verdict that was chosen, apart from those that it has said it can't" (
  first_choices: [Finding; 3],
  happenings: [Happening; 8],
) {
  set_time_limit(5m)
  play(() => {
    (works, eva) = changed_works()
    var sitting = Sitting { tab: open_check_in(works.eli, works.section), works, eva }
    for row in 0..3 { sitting.choose(subject_of(row), first_choices[row]) }
    for happening in happenings {
      if sitting.play(happening) { return }
    }

    // However much has happened, it's stopped no more than once.
    wait(15s)
    sitting.choose(:original, :still_right)
    expect sitting.press_save() or sitting.press_save()
  })
}
