#!/usr/bin/env python3
"""Opens data that was saved when a section had one text for all pumps, and goes on from it.

In it, Wren has written 4.2, and Eli has cleared it for the original design and objected over DC-1,
from serial 5000.
"""
from built_server import EVERY_PUMP, revise, running, signed_in

with running("one_text.zip"):
    wren = signed_in("wren")
    [section] = wren.call("standing/all")
    [wording] = section["wordings"]
    assert wording["pumps"] == EVERY_PUMP and wording["revision"] == 1, wording
    assert [it["band"] for it in wording["batches"]] == [{"unconfirmed_from": 5000, "wrong_from": 5000}], wording
    past = wren.call("history/of_section", id=section["id"])
    [revision] = past["revisions"]
    assert (revision["writer"], revision["first_serial"], past["events"]) == ("Wren", 1, []), past
    assert [it["verdict"]["note"] for it in revision["verdicts"]] == ["", "It has no spring now."], past

    for number, former in [("4.3", ["4.2"]), ("4.4", ["4.2", "4.3"]), ("4.2", ["4.3", "4.4"])]:
        revise(wren, section["id"], EVERY_PUMP, number=number)
        for serial in [1, 5000]:
            [reported] = wren.call("standing/report", serial=serial)["sections"]
            [page] = wren.call("manual/for_pump", serial=serial)["pages"]
            assert reported["former_numbers"] == page["former_numbers"] == former, page

    # The old clearance stays with the old pumps, and the old objection is inherited.
    revise(wren, section["id"], EVERY_PUMP, new_from=5000, text="Tighten to 35 Nm.")
    [section] = wren.call("standing/all")
    statuses = [[check["status"] for check in it["checks"]] for wording in section["wordings"] for it in wording["batches"]]
    assert statuses == [["confirmed"], ["unchecked", "wrong"]], section
