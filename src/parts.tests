import test_tabs { css }
import server/scenarios { TestClient }
import ./changes
import ./helpers { busy_works, open_works, still_right, vouch }
import ./main { play }
import ./people { invited }

with scenarios

test "a writer lists parts, is told of a number that's taken, and corrects a name" with test_tabs {
  play(() => {
    tab = invited("Wren", :writer).0.open_tab("/parts")
    for (code, name) in [("MS-200", "Seal"), ("IM-110", "Impeler"), (" ms-200", "Spare seal")] {
      tab.click("Add a part")
      tab.type("Part number", code)
      tab.type("Part name", name)
      tab.click("Save")
    }

    expect tab.is_visible("Another part has that number.")
    tab.click("Cancel")
    tab.click("Correct Impeler (IM-110)")
    tab.type("Part name", "Impeller")
    tab.click("Save")
    expect tab.texts(css("tbody strong")) == ["Impeller", "Seal"]
  })
}

test "a reader isn't offered a change to the parts, and the server refuses one" with test_tabs {
  play(() => {
    seal = PartDetails { code: "MS-200", name: "Seal" }
    id = invited("Eli", :engineer).0.send(Server.parts.add(seal))
    (rae, _) = invited("Rae")
    tab = rae.open_tab("/parts")
    expect tab.is_visible("Seal")
    expect not tab.is_visible("Add a part") and not tab.is_visible("Correct Seal (MS-200)")
    expect rae.send(Server.parts.add(seal)) fails e and e.kind is :forbidden
    expect rae.send(Server.parts.correct(id, Edit.of(seal, seal))) fails e and e.kind is :forbidden
  })
}

test "each part has its sections, and counts the changes that haven't been withdrawn"
    with test_tabs {
  play(() => {
    works = busy_works()
    _ = works.eli.send(Server.parts.add(PartDetails { code: "MO-550", name: "Motor" }))
    works.eli.send(Server.changes.withdraw(3, "It was never built."))
    tab = works.wren.open_tab("/parts")
    expect tab.texts(css("tbody td:nth-child(3)")) == ["4.10", "Not in the manual", "1, 4.2, 4.10"]
    expect tab.texts(css("tbody td:nth-child(4)")) == ["0", "0", "2"]
  })
}

fn renumber(person: TestClient, id: Str, from: PartDetails, code: Str) {
  _ = person.send(Server.parts.correct(id, Edit.of(from, PartDetails { ..from, code })))
}

test "a writer can't keep their section confirmed by freeing its part's number for a new part" {
  play(() => {
    works = open_works()
    vouch(works.eli, works.section, [still_right(:original)])
    seal = PartDetails { code: "MS-200", name: "Seal" }
    expect renumber(works.wren, works.seal, seal, "MS-200-old") fails e and e.field == "code"
    expect works.wren.send(Server.parts.add(seal)) fails e
      and e.message == "Another part has that number."
  })
}

test "a part in use can be renamed, and one that isn't can be renumbered too" with test_tabs {
  play(() => {
    tab = open_works().wren.open_tab("/parts")
    tab.click("Correct Impeller (IM-110)")
    tab.type("Part number", "IM-111")
    tab.click("Save")
    tab.click("Correct Seal (MS-200)")
    tab.type("Part name", "Shaft seal")
    tab.type("Part number", "MS-201")
    tab.click("Save")
    expect tab.has_text(css("dialog"), "its number has to stay")
    tab.type("Part number", "ms-200")
    tab.click("Save")
    expect tab.texts(css("tbody strong")) == ["Impeller", "Shaft seal"]
    expect tab.texts(css("tbody td:nth-child(2)")) == ["IM-111", "ms-200"]
  })
}

// Only the number is unique. The list of parts has that in a column of its own.
test "wherever a screen names a part, it gives the part's number too" with test_tabs {
  play(() => {
    works = busy_works()
    (engineer, _) = invited("Bo", :engineer_writer)
    section = "/sections/{works.section}"
    address: Text = each(
      "/",
      "/pumps/900",
      "/to-do",
      "/changes",
      "/changes/1",
      section,
      "{section}/check",
      "{section}/revise",
    )

    after_each_name = engineer.open_tab(address).screen().split_text("Seal").list()[1..]
    expect not after_each_name.is_empty()
    expect after_each_name.all(it => it.starts_with(" (MS-200)"))
  })
}

test "a section is listed once beside each part that any of its wordings describes" with test_tabs {
  play(() => {
    (works, _) = helpers.retitled_works()
    helpers.start_wording(works.wren, works.section, 2000, "Tighten to 25 Nm.")
    expect works.wren.open_tab("/parts").texts(css("tbody td:nth-child(3)")) == ["4.2", "4.2"]
  })
}
