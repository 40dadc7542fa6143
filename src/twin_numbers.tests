// No part or section is given a number that looks like another's.
import calls { Edit }
import server/scenarios
import ./helpers { Works, add_section, open_works, revise }
import ./main { play }
import ./parts { PartDetails }
import ./standing

with scenarios

const part_taken = "Another part has that number."
const section_taken = "Another section has that number."

fn add_part(works: Works, code: Str) {
  _ = works.wren.send(Server.parts.add(PartDetails { code, name: "Seal" }))
}

fn renumber_impeller(works: Works, code: Str) {
  impeller = PartDetails { code: "IM-110", name: "Impeller" }
  change = Edit.of(impeller, PartDetails { ..impeller, code })
  _ = works.wren.send(Server.parts.correct(works.impeller, change))
}

test "a part's number is taken if only invisible characters, dashes or spaces set it apart" {
  play(() => {
    works = open_works()
    for code in ["MS 300", "MS200", "DÜ-7"] { add_part(works, code) }
    for twin in [
      "MS-200\u{200B}", "\u{200E}MS-200", "MS-2\u{AD}00", "MS\u{2011}200", "MS\u{2013}200",
      "MS  300", "MS\u{A0}300", "du\u{200B}\u{308}-7",
    ] {
      expect add_part(works, twin) fails e and (e.message, e.field) == (part_taken, "code")
      expect renumber_impeller(works, twin) fails e and e.message == part_taken
    }

    // A part isn't its own twin.
    renumber_impeller(works, "IM\u{2011}110")
  })
}

test "so is a section's, whether it's added or renumbered" {
  play(() => {
    works = open_works()
    twin = "4.2\u{200B}"
    expect add_section(works.wren, twin, "Seals", [copy works.seal]) fails e
      and (e.message, e.field) == (section_taken, "number")
    other = add_section(works.wren, "5", "Packing", [copy works.seal])
    expect revise(works.wren, other, typed => { typed.number = twin }) fails e
      and e.message == section_taken
  })
}

test "a section's earlier numbers leave out any that looks like its present one, or like another" {
  play(() => {
    works = open_works()
    for number in ["4.2\u{200B}", "4-3\u{200B}", "4\u{2013}3"] {
      revise(works.wren, works.section, typed => { typed.number = number })
    }

    expect works.eli.send(Server.standing.all())[0].former_numbers == ["4.2"]
  })
}
