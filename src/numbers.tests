// No part or section is given a number that looks like another's.
import calls { Edit }
import server/scenarios
import ./helpers { Works, add_section, open_works, revise }
import ./main { play }
import ./parts { PartDetails }
import ./standing

with scenarios

test "trimming a saved number doesn't make a new one, but any other edit does" {
  twin = "4-a\u{200B}"
  expect not is_new_number(each(Text(twin), " {twin} "), twin) and is_new_number(none, twin)
  expect is_new_number(twin, each("4-A\u{200B}", "4-a", "5"))
}

test "a gap, a dash, an accent or another alphabet's letter makes a different number" {
  numbers = ["MS-200", "MS 200", "MS200", "MS--200", "MS - 200", "MŚ-200", "\u{41C}S-200"]
  expect Set.of(numbers.map(it => number_key(it))).size == numbers.size
}

// ## Through the server

const part_taken = "Another part has that number."
const section_taken = "Another section has that number."

fn add_part(works: Works, code: Str) {
  _ = works.wren.send(Server.parts.add(PartDetails { code, name: "Seal" }))
}

fn renumber_impeller(works: Works, code: Str) {
  impeller = PartDetails { code: "IM-110", name: "Impeller" }
  change = Edit.of(impeller, PartDetails { ..impeller, code })
  _ = works.wren.send(Server.parts.correct(works.impeller, change))
}

test "a part's number is taken if only invisible characters, dashes or spaces set it apart" {
  play(() => {
    works = open_works()
    for code in ["MS 300", "MS200", "DÜ-7"] { add_part(works, code) }
    for twin in [
      "MS-200\u{200B}", "\u{200E}MS-200", "MS-2\u{AD}00", "MS\u{2011}200", "MS\u{2013}200",
      "MS  300", "MS\u{A0}300", "du\u{200B}\u{308}-7",
    ] {
      expect add_part(works, twin) fails e and (e.message, e.field) == (part_taken, "code")
      expect renumber_impeller(works, twin) fails e and e.message == part_taken
    }

    // A part isn't its own twin.
    renumber_impeller(works, "IM\u{2011}110")
  })
}

test "so is a section's, whether it's added or renumbered" {
  play(() => {
    works = open_works()
    twin = "4.2\u{200B}"
    expect add_section(works.wren, twin, "Seals", [copy works.seal]) fails e
      and (e.message, e.field) == (section_taken, "number")
    other = add_section(works.wren, "5", "Packing", [copy works.seal])
    expect revise(works.wren, other, typed => { typed.number = twin }) fails e
      and e.message == section_taken
  })
}

test "a section's earlier numbers leave out any that looks like its present one, or like another" {
  play(() => {
    works = open_works()
    for number in ["4.2\u{200B}", "4-3\u{200B}", "4\u{2013}3"] {
      revise(works.wren, works.section, typed => { typed.number = number })
    }

    expect works.eli.send(Server.standing.all())[0].former_numbers == ["4.2"]
  })
}

// ## Any disguise

// What a reader sees, between a number's first and last letters.
type Glyph = letter | umlaut | digit | dash | gap

// `spelling` picks one way to write the glyph, and `hidden` an invisible character to follow it.
data Written { spelling: u8, hidden: u8? }

table spellings(glyph: Glyph) -> List<Text> {
  :letter => ["m", "M"]
  :umlaut => ["ü", "Ü", "u\u{308}"]
  :digit  => ["2"]
  :dash   => ["-", "\u{2010}", "\u{2011}", "\u{2012}", "\u{2013}", "\u{2014}", "\u{2212}", "\u{FF0D}"]
  :gap    => [" ", "  ", "\t", "\u{A0}", "\u{2009}", "\u{202F}", "\u{3000}", " \u{2800}"]
}

const invisibles: List<Text> = [
  "\u{1}",
  "\u{7F}",
  "\u{AD}",
  "\u{34F}",
  "\u{200B}",
  "\u{200D}",
  "\u{200E}",
  "\u{202C}",
  "\u{2060}",
  "\u{3164}",
  "\u{FE0F}",
  "\u{FEFF}",
  "\u{FFFC}",
  "\u{E0041}",
]

fn write_out(glyphs: [Glyph], ways: [Written]) -> Text {
  var number = "a"
  for i, glyph in glyphs {
    number.add(spellings(glyph)[Int(ways[i].spelling) % spellings(glyph).size])
    if ways[i].hidden is some(it) { number.add(invisibles[Int(it) % invisibles.size]) }
  }

  "{number}z"
}

// A run of gaps looks like one.
fn as_seen(glyphs: [Glyph]) -> List<Glyph> {
  var seen = List<Glyph>()
  for glyph in glyphs {
    if not (glyph is :gap and seen.last() == glyph) { seen.push(glyph) }
  }

  seen
}

test "a number is refused just when it reads the same as another, however each is written" (
  glyphs: [Glyph; 3],
  other_glyphs: [Glyph; 3],
  ways: [[Written; 3]; 3],
) {
  set_time_limit(5m)
  play(() => {
    works = open_works()
    first = write_out(glyphs, ways[0])
    add_part(works, first)
    _ = add_section(works.wren, first, "Seals", [copy works.seal])
    for (number, is_twin) in [
      (write_out(glyphs, ways[1]), true),
      (write_out(other_glyphs, ways[2]), as_seen(other_glyphs) == as_seen(glyphs)),
    ] {
      if is_twin {
        expect add_part(works, number) fails e and e.message == part_taken
        expect renumber_impeller(works, number) fails e and e.message == part_taken
        expect add_section(works.wren, number, "Seals", [copy works.seal]) fails e
          and e.message == section_taken
        expect revise(works.wren, works.section, typed => { typed.number = number }) fails e
          and e.message == section_taken
      } else {
        add_part(works, number)
        _ = add_section(works.wren, number, "Seals", [copy works.seal])
      }
    }
  })
}
