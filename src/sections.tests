import server/scenarios
import ./helpers { add_section, open_works, reword }
import ./main { play }
import ./people { invited }

with scenarios

test "a section's number has to be free, and its parts have to exist" {
  play(() => {
    works = open_works()
    expect add_section(works.wren, "4.2", "Priming", [copy works.seal]) fails e
      and e.message == "Another section has that number."
    expect add_section(works.wren, "5", "Priming", ["made-up"]) fails e
      and e.message == "There's no such part."
    other = add_section(works.wren, "42", "Priming", [copy works.seal])
    expect helpers.revise(works.wren, other, typed => { typed.number = "4.2 " }) fails e
      and e.message == "Another section has that number."
  })
}

test "engineers and readers can't add or revise a section" {
  play(() => {
    works = open_works()
    for outsider in [copy works.eli, invited("Rae").0] {
      expect add_section(outsider, "5", "Priming", [copy works.seal]) fails e
        and e.kind is :forbidden
      expect reword(outsider, works.section, "Hit it.") fails e
        and e.message == "Only writers can change the manual's sections."
    }
  })
}

test "a revision from a screen that's out of date doesn't overwrite another writer's" {
  play(() => {
    works = open_works()
    seen = works.wren.send(Server.sections.details(works.section))
    reword(invited("Will", :writer).0, works.section, "Tighten to 25 Nm.")
    late = Edit.of(seen, SectionDetails { ..seen, text: "Tighten to 30 Nm." })
    expect works.wren.send(Server.sections.revise(works.section, late, "")) fails e
      and e.code == "changed_elsewhere"
    expect works.wren.send(Server.sections.details(works.section)).text == "Tighten to 25 Nm."
  })
}
