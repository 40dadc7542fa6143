#!/usr/bin/env python3
"""Opens data that was saved before wordings could be moved, moves one, and restarts.

In it, Wren has written 4.2, which says "20 Nm". Eli has cleared it for the original design and
objected over DC-1, from serial 5000. Wren has then started a wording from 500, which says "35 Nm".
"""
from built_server import EVERY_PUMP, move, running, signed_in

EARLY, LATE = {"first": 1, "last": 4999}, EVERY_PUMP | {"first": 5000}


def check(wren, section_id):
    for serial, expected in [
        (500, ("20 Nm", 1, EARLY, "confirmed")),
        (4999, ("20 Nm", 1, EARLY, "confirmed")),
        (5000, ("35 Nm", 2, LATE, "wrong")),
    ]:
        [page] = wren.call("manual/for_pump", serial=serial)["pages"]
        assert (page["text"], page["revision"], page["pumps"], page["status"]) == expected, page
    past = wren.call("history/of_section", id=section_id)
    assert [it["pumps"] for it in past["standing"]["wordings"]] == [EARLY, LATE], past
    assert [it["first_serial"] for it in past["revisions"]] == [1, 500], past
    [event] = past["events"]
    assert event["writer"] == "Wren", event
    assert event["deed"] == {"moved": [500, 5000, "Typo"]}, event
    return event["at"]


with running("mistyped_serial.zip") as server:
    wren = signed_in("wren")
    statuses = [wren.call("manual/for_pump", serial=it)["pages"][0]["status"] for it in [499, 500, 4999, 5000]]
    assert statuses == ["confirmed", "unchecked", "unchecked", "wrong"], statuses
    [section] = wren.call("standing/all")
    move(wren, section["id"], 1, 5000, "Typo")
    moved_at = check(wren, section["id"])
    server.restart()
    assert check(wren, section["id"]) == moved_at
