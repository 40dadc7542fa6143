import test_tabs { css }
import server/scenarios
import ./changes
import ./helpers { busy_works, log_change, open_works, reword, still_right, vouch }
import ./main { play }
import ./people { invited }

with scenarios

test "the log has the newest change first, and counts the sections cleared for each"
    with test_tabs {
  play(() => {
    tab = busy_works().wren.open_tab("/changes")
    expect tab.texts(css("tbody a")) == ["Six vanes", "Viton rings", "Cartridge type"]
    expect tab.texts(css("tbody td:nth-child(3)")) == ["801", "201", "501"]
    expect tab.texts(css("tbody td:nth-child(4)")) == ["0 of 1", "1 of 3", "1 of 3"]
    expect tab.texts(css("tbody .badge"))
      == ["Waiting for checks", "Waiting for checks", "Rewrite needed"]
    expect not tab.is_visible("Log a change")

    tab.click("Cartridge type")
    expect tab.texts(css(".list a")) == ["1 Safety", "4.2 Replacing the seal", "4.10 Clearances"]
    expect tab.texts(css(".list .badge")) == ["No verdict", "Rewrite needed", "Cleared"]
    expect not tab.is_visible("Withdraw")
  })
}

test "a change that no section describes isn't called cleared" with test_tabs {
  play(() => {
    works = open_works()
    _ = log_change(works.eli, works.impeller, 100)
    vouch(works.eli, works.section, [still_right(:change(log_change(works.eli, works.seal, 100)))])
    expect works.eli.open_tab("/changes").texts(css("tbody .badge"))
      == ["Cleared", "Not in the manual"]
  })
}

test "an engineer logs a change, is shown its sections, and withdraws it" with test_tabs {
  play(() => {
    tab = open_works().eli.open_tab("/changes")
    expect tab.is_visible("No changes have been logged yet.")
    tab.click("Log a change")
    tab.type("Part that changed", "seal")
    tab.click("Seal (MS-200)")
    tab.type("First serial number affected", "-4")
    tab.type("What changed", "Viton rings")
    tab.click("Log the change")
    expect tab.has_text(css("dialog"), "Enter a serial number")
    tab.type("First serial number affected", "2400")
    tab.click("Log the change")
    expect tab.is_visible("Seal (MS-200), from serial 2400")
      and tab.is_visible("Check in on 4.2 Replacing the seal")

    tab.click("Withdraw")
    tab.type("Reason", "It was never built.")
    tab.click("Withdraw the change")
    expect tab.has_text(css(".alert"), "It was never built.")
    tab.click("Changes")
    expect tab.texts(css("tbody .badge")) == ["Withdrawn"]
  })
}

test "a change's screen offers a section's writer no withdrawal or check-in, and says why"
    with test_tabs {
  play(() => {
    works = open_works()
    (bo, _) = invited("Bo", :engineer_writer)
    reword(bo, works.section, "Tighten to 25 Nm.")
    _ = log_change(works.eli, works.seal, 5000)
    offers = ["Withdraw", "Check in on 4.2 Replacing the seal"]
    tab = bo.open_tab("/changes/1")
    expect not offers.any(it => tab.is_visible(it))
    expect tab.is_visible(
      "Logged by mistake? You wrote a section about this part, so another engineer has to withdraw the change."
    )

    elis_tab = works.eli.open_tab("/changes/1")
    expect offers.all(it => elis_tab.is_visible(it))
    expect not elis_tab.screen().contains("Logged by mistake?")
    elis_tab.visit("/changes/2")
    expect elis_tab.is_visible("There's no such change.")
  })
}

test "the screens say why a withdrawn change still counts for its engineer's section"
    with test_tabs {
  play(() => {
    works = open_works()
    (both, _) = invited("Bo", :engineer_writer)
    both.send(Server.changes.withdraw(log_change(both, works.seal, 100), "A typo"))
    tab = works.eli.open_tab("/changes/1")
    expect tab.has_text(css(".alert"), "no longer counts")
      and not tab.is_visible("Sections involved")

    reword(both, works.section, "Tighten to 25 Nm.")
    tab.reload()
    expect tab.has_text(css(".alert"), "only counts for their own sections")
    tab.click("Check in on 4.2 Replacing the seal")
    expect tab.is_visible("Seal (MS-200): New material (withdrawn by Bo, who wrote this section)")
  })
}

test "a withdrawn change's screen lists the sections where an objection over it stands"
    with test_tabs {
  play(() => {
    (works, eva) = helpers.objected_works()
    eva.send(Server.changes.withdraw(1, "It was never built."))
    tab = eva.open_tab("/changes/1")
    expect tab.has_text(css(".alert"), "no longer counts")
    expect tab.is_visible("An objection over this change stands until an engineer answers it.")
    expect tab.texts(css(".list .badge")) == ["Rewrite needed"]
    expect not tab.is_visible("Revised since the objection")

    reword(works.wren, works.section, "Pull the cartridge.")
    tab.reload()
    expect tab.is_visible("Revised since the objection")
    vouch(eva, works.section, [helpers.overturned(:change(1))])
    tab.reload()
    expect not tab.is_visible("Sections involved")
  })
}

test "a change's screen lists wordings, and the log counts sections" with test_tabs {
  play(() => {
    (works, eva) = helpers.disputed_works()
    tab = eva.open_tab("/changes")
    expect tab.texts(css("tbody td:nth-child(4)")) == ["0 of 1", "0 of 1", "1 of 1"]
    tab.visit("/changes/2")
    expect tab.texts(css(".list .range")) == ["Pumps 1 to 4999", "Pumps from 5000"]
    expect tab.texts(css(".list .badge")) == ["Rewrite needed", "Cleared"]
    tab.click("Check in on 4.2 Replacing the seal: Pumps from 5000")
    expect tab.texts(css(".manual-page p")) == ["Tighten to 35 Nm."]

    vouch(eva, works.section, [helpers.overturned(:change(2))])
    tab.visit("/changes")
    expect tab.texts(css("tbody td:nth-child(4)")) == ["0 of 1", "1 of 1", "1 of 1"]
  })
}
