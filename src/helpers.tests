// A small pump works for scenes to start from, and the calls that its people make.
import calls { Edit, Seen }
import server/scenarios { TestClient }
import ../share/bands { Serial }
import ../share/findings { Subject }
import ../share/opened { OpenedRange, Version }
import ../share/pumps { every_pump }
import ./changes { NewChange }
import ./history
import ./manual { Page }
import ./moves
import ./parts { PartDetails }
import ./people { invited }
import ./sections { Rewrite, SectionDetails }
import ../share/standings { Standing }
import ./standing
import ./to_do
import ./verdicts { Answer }

// ## Where scenes start
// Each of the others builds on `open_works` alone, and its comment gives all that it adds. Those
// that return a second person return Eva, who is another engineer.

// The texts are ids.
pub data Works {
  wren: TestClient,
  wren_id: Text,
  eli: TestClient,
  seal: Text,
  impeller: Text,
  section: Text,
}

// Wren is a writer, and Eli is an engineer. Wren has written 4.2, which says "20 Nm" and describes
// the seal but not the impeller. There are no changes and no verdicts.
pub fn open_works() -> Works {
  ((wren, wren_id), (eli, _)) = (invited("Wren", :writer), invited("Eli", :engineer))
  seal = wren.send(Server.parts.add(PartDetails { code: "MS-200", name: "Seal" }))
  impeller = wren.send(Server.parts.add(PartDetails { code: "IM-110", name: "Impeller" }))
  section = add_section(wren, "4.2", "Replacing the seal", [copy seal])
  Works { wren, wren_id, eli, seal, impeller, section }
}

const no_spring = "It has no spring now."

// The seal changes at 501 (DC-1) and 201 (DC-2), and the impeller at 801 (DC-3).
// - Will's section 1 is about the seal, and has no verdicts.
// - Wren's 4.2 is confirmed up to 200, unchecked from 201, and wrong from 501.
// - Wren's 4.10 is about both parts, and is cleared for all but DC-3.
pub fn busy_works() -> Works {
  works = open_works()
  _ = add_section(invited("Will", :writer).0, "1", "Safety", [copy works.seal])
  clearances = add_section(works.wren, "4.10", "Clearances", [copy works.seal, copy works.impeller])
  _ = log_change(works.eli, works.seal, 501, summary: "Cartridge type")
  _ = log_change(works.eli, works.seal, 201, summary: "Viton rings")
  _ = log_change(works.eli, works.impeller, 801, summary: "Six vanes")
  vouch(works.eli, works.section, [still_right(:original), needs_rewrite(:change(1), no_spring)])
  vouch(works.eli, clearances, [
    still_right(:original), still_right(:change(1)), still_right(:change(2)),
  ])
  works
}

// The seal changes at 5000 (DC-1). Eli has cleared 4.2 for the original design and objected over
// DC-1, so it's confirmed up to 4999, and wrong from 5000.
pub fn objected_works() -> (Works, TestClient) {
  works = open_works()
  _ = log_change(works.eli, works.seal, 5000)
  vouch(works.eli, works.section, [still_right(:original), needs_rewrite(:change(1), no_spring)])
  eva = invited("Eva", :engineer).0
  (works, eva)
}

// The seal changes at 5000 (DC-1), and Eli has objected over that. 4.2 is confirmed for every pump.
// - Pumps 1 to 4999 have "20 Nm", which Eli has cleared for the original design.
// - Pumps from 5000 have "35 Nm", which Eva has cleared for both steps.
pub fn split_works() -> (Works, TestClient) {
  works = open_works()
  _ = log_change(works.eli, works.seal, 5000)
  vouch(works.eli, works.section, [still_right(:original), needs_rewrite(:change(1), no_spring)])
  eva = invited("Eva", :engineer).0
  start_wording(works.wren, works.section, 5000, "Tighten to 35 Nm.")
  vouch(eva, works.section, [still_right(:original), overturned(:change(1))], from: 5000)
  (works, eva)
}

// The seal changes at 5000 (DC-1). Eli's objection over that stands, so 4.2 is wrong from 5000.
// - Pumps 1 to 499 have "20 Nm", which Eli cleared for the original design while every pump had it.
// - Pumps from 500 have "35 Nm", which nobody has checked. Wren meant it to start at 5000.
pub fn mistyped_works() -> (Works, TestClient) {
  works = open_works()
  _ = log_change(works.eli, works.seal, 5000)
  vouch(works.eli, works.section, [still_right(:original), needs_rewrite(:change(1), no_spring)])
  eva = invited("Eva", :engineer).0
  start_wording(works.wren, works.section, 500, "Tighten to 35 Nm.")
  (works, eva)
}

// The seal changes at 5000 (DC-1). Eli's objection over that stands, so 4.2 is wrong from 5000.
// - Pumps 1 to 2999 have "Replacing the seal", which Eli has cleared for the original design.
// - Pumps from 3000 have "Freeing the rotor", which is about the impeller. Nobody has checked it.
pub fn retitled_works() -> (Works, TestClient) {
  works = open_works()
  _ = log_change(works.eli, works.seal, 5000)
  vouch(works.eli, works.section, [still_right(:original), needs_rewrite(:change(1), no_spring)])
  eva = invited("Eva", :engineer).0
  rewrite(works.wren, works.section, 1, typed => {
    typed.new_from = 3000
    typed.details.title = "Freeing the rotor"
    typed.details.part_ids = [copy works.impeller]
  })

  (works, eva)
}

// The seal changes at 5000 (DC-1), 2000 (DC-2) and 7000 (DC-3).
// - Pumps 1 to 4999 have "20 Nm". Eli has cleared the original design, and objected over DC-2.
// - Pumps from 5000 have "35 Nm". Eva has cleared all but DC-3, and so answered Eli on DC-1.
pub fn disputed_works() -> (Works, TestClient) {
  works = open_works()
  _ = log_change(works.eli, works.seal, 5000)
  vouch(works.eli, works.section, [still_right(:original), needs_rewrite(:change(1), no_spring)])
  eva = invited("Eva", :engineer).0
  start_wording(works.wren, works.section, 5000, "Tighten to 35 Nm.")
  vouch(eva, works.section, [still_right(:original), overturned(:change(1))], from: 5000)
  for serial in [2000, 7000] { _ = log_change(works.eli, works.seal, serial) }
  expect band_of(works) == "Confirmed up to 1999 · Unchecked from 2000" and to_do_count(eva) == 1
  vouch(eva, works.section, [still_right(:change(2))], from: 5000)
  vouch(works.eli, works.section, [needs_rewrite(:change(2), "It leaks.")])
  (works, eva)
}

// ## What people do

pub fn add_section(writer: TestClient, number: Str, title: Str, take part_ids: List<Text>) -> Text {
  writer.send(Server.sections.add(SectionDetails {
    number,
    title,
    part_ids,
    text: "Tighten to 20 Nm.",
  }))
}

// The range of a section that has only ever had one wording.
pub const only_wording = OpenedRange { pumps: every_pump, move_count: 0 }

// Opens the wording that has this pump, and saves it.
pub fn rewrite(writer: TestClient, id: Str, pump: Serial, make_edit: fn(edit Rewrite)) {
  opened = writer.send(Server.history.of_section(id)).standing.range_at(pump)
  seen = writer.send(Server.sections.details(id, opened.pumps.first, opened.move_count))
  var typed = copy seen
  make_edit(edit typed)
  _ = writer.send(Server.sections.revise(id, opened, Edit.of(seen, typed), ""))
}

pub fn revise(writer: TestClient, id: Str, make_edit: fn(edit SectionDetails)) {
  rewrite(writer, id, 1, typed => make_edit(edit typed.details))
}

pub fn reword(writer: TestClient, id: Str, text: Str, pump: Serial = 1) {
  rewrite(writer, id, pump, typed => { typed.details.text = text })
}

pub fn start_wording(writer: TestClient, id: Str, from: Serial, text: Str) {
  rewrite(writer, id, from, typed => {
    typed.new_from = from
    typed.details.text = text
  })
}

// Gives the ranges of the wording that has this pump, and of the one before it, if there is one.
pub fn neighbors(person: TestClient, id: Str, pump: Serial) -> (OpenedRange, OpenedRange) {
  section = person.send(Server.history.of_section(id)).standing
  later = section.range_at(pump)
  (section.range_at(max(1, later.pumps.first - 1)), later)
}

pub fn move(writer: TestClient, id: Str, pump: Serial, to: Serial, reason: Str = "Typo") {
  (earlier, later) = neighbors(writer, id, pump)
  writer.send(Server.moves.move(id, earlier, later, to, reason))
}

pub fn describe_only(works: Works, part_id: Str) {
  revise(works.wren, works.section, typed => { typed.part_ids = [Text(part_id)] })
}

// An edit to Wren's section that's ready to send, for a race.
pub fn rewording(works: Works, new_from: Serial? = none) -> Edit<Rewrite> {
  seen = works.wren.send(Server.sections.details(works.section, 1, 0))
  details = SectionDetails { ..seen.details, text: "Tighten to 200 Nm." }
  Edit.of(seen, Rewrite { details, new_from })
}

pub fn log_change(
  engineer: TestClient,
  part_id: Str,
  first_serial: Serial,
  summary: Str = "New material",
) -> Int {
  engineer.send(Server.changes.log(NewChange { part_id, first_serial, summary }))
}

pub fn still_right(subject: Subject) -> Answer {
  Answer { subject, finding: :still_right, note: "" }
}

pub fn overturned(subject: Subject) -> Answer {
  Answer { subject, finding: :still_right, note: "I tried it." }
}

pub fn needs_rewrite(subject: Subject, note: Str) -> Answer {
  Answer { subject, finding: :needs_rewrite, note }
}

// The version of a section that has had no moves.
pub fn unmoved(revision: Int) -> Version { Version { revision, move_count: 0 } }

// Checks in on the wording that begins at `from`, as it is now.
pub fn vouch(engineer: TestClient, id: Str, take answers: List<Answer>, from: Serial = 1) {
  seen = engineer.send(Server.history.of_section(id)).standing
  engineer.send(
    Server.verdicts.check_in(id, from, seen.version(), Seen.of(seen.verdict_count), answers)
  )
}

// ## What they see

fn standing_of(person: TestClient, id: Str) -> Standing {
  person.send(Server.standing.all()).first_where(it => it.id == id) else panic("it isn't listed")
}

pub fn band_of(works: Works) -> Text { standing_of(works.eli, works.section).describe() }

// Gives the last section in the pump's own manual.
pub fn page_of(works: Works, serial: Serial) -> Page {
  works.eli.send(Server.manual.for_pump(serial)).pages.last()
    else panic("the manual has no sections")
}

pub fn to_do_count(person: TestClient) -> Int { person.send(Server.to_do.count()) }
