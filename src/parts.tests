import test_tabs { css }
import server/scenarios
import ./main { play }
import ./people { invited }

with scenarios

test "a writer lists parts, is told of a number that's taken, and corrects a name" with test_tabs {
  play(() => {
    tab = invited("Wren", :writer).0.open_tab("/parts")
    for (code, name) in [("MS-200", "Seal"), ("IM-110", "Impeler"), (" ms-200", "Spare seal")] {
      tab.click("Add a part")
      tab.type("Part number", code)
      tab.type("Part name", name)
      tab.click("Save")
    }

    expect tab.is_visible("Another part has that number.")
    tab.click("Cancel")
    tab.click("Correct Impeler")
    tab.type("Part name", "Impeller")
    tab.click("Save")
    expect tab.texts(css("tbody strong")) == ["Impeller", "Seal"]
  })
}

test "a reader isn't offered a change to the parts, and the server refuses one" with test_tabs {
  play(() => {
    seal = PartDetails { code: "MS-200", name: "Seal" }
    id = invited("Eli", :engineer).0.send(Server.parts.add(seal))
    (rae, _) = invited("Rae")
    tab = rae.open_tab("/parts")
    expect tab.is_visible("Seal")
    expect not tab.is_visible("Add a part") and not tab.is_visible("Correct Seal")
    expect rae.send(Server.parts.add(seal)) fails e and e.kind is :forbidden
    expect rae.send(Server.parts.correct(id, Edit.of(seal, seal))) fails e and e.kind is :forbidden
  })
}
