// README.md's example, by the labels that it gives. people.tests has the invitations.
import test_tabs { css }
import server/scenarios
import ./main { play }
import ./people { invited }

with scenarios, test_tabs

test "the example in README.md runs as shown" {
  play(() => {
    wren = invited("Wren", :writer).0.open_tab("/")
    wren.click("Parts")
    wren.click("Add a part")
    wren.type("Part number", "MS-200")
    wren.type("Part name", "Seal")
    wren.click("Save")

    wren.click("Board")
    wren.click("Add a section")
    wren.type("Number", "4.2")
    wren.type("Title", "Replacing the seal")
    wren.type("Text", "Tighten to 20 Nm.")
    wren.type("Parts that it describes", "seal")
    wren.click("Seal (MS-200)")
    wren.click("Add the section")
    expect wren.is_visible("Unchecked for every pump")

    eli = invited("Eli", :engineer).0.open_tab("/")
    eli.click("Changes")
    eli.click("Log a change")
    eli.type("Part that changed", "seal")
    eli.click("Seal (MS-200)")
    eli.type("First serial number affected", "5000")
    eli.type("What changed", "Cartridge type")
    eli.click("Log the change")

    eli.click(css("a", text: "Check in"))
    eli.click("Original design: Still right")
    eli.click("DC-1: Needs a rewrite")
    eli.type("Note on DC-1", "It has no spring now.")
    eli.click("Save 2 verdicts")
    expect eli.is_visible("Confirmed up to 4999 · Wrong from 5000")

    report = css(".report h2, .report .two-lines > a, .check-heading a, .objection p")
    eli.click("Board")
    eli.type("Pump serial number", "4999")
    eli.click("Look up")
    eli.click("See why")
    expect eli.texts(report)
      == ["Confirmed: engineers have vouched for these", "4.2 Replacing the seal"]
    eli.type("Pump serial number", "5000")
    eli.click("Look up")
    expect eli.texts(report) == [
      "Wrong: don't follow these on this pump",
      "4.2 Replacing the seal",
      "DC-1",
      "It has no spring now.",
    ]

    wren.visit("/to-do")
    expect wren.is_visible("Revise 4.2")
  })
}
