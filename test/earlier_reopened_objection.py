#!/usr/bin/env python3
"""Opens data in which a move was saved with one objection to a step, and finds that it stands.

In it, Eli has cleared "20 Nm" for the original design and objected over DC-1, from serial 5000. Wren
has started "35 Nm" from 6000, which Eva has cleared for both steps, and has then moved it to 7000.
"""
from built_server import move, running, signed_in


def notes_for(person, serial):
    [page] = person.call("manual/for_pump", serial=serial)["pages"]
    return page["status"], [it["verdict"]["note"] for it in page["objections"]]


CONFIRMED, WRONG = ("confirmed", []), ("wrong", ["It has no spring now."])

with running("reopened_objection.zip") as server:
    wren = signed_in("wren")
    found = [notes_for(wren, serial) for serial in [4999, 5000, 6000, 6999, 7000]]
    assert found == [CONFIRMED, WRONG, WRONG, WRONG, CONFIRMED], found
    [section] = wren.call("standing/all")
    move(wren, section["id"], 1, 8000, "Typo")
    server.restart()
    found = [notes_for(wren, serial) for serial in [6000, 7000, 7999, 8000]]
    assert found == [WRONG, WRONG, WRONG, CONFIRMED], found
