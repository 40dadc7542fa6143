#!/usr/bin/env python3
"""Opens data that has twin numbers, edits the twins, moves a wording, and restarts.

In it, Eli has cleared 4.2's "20 Nm" for the original design and objected over DC-1, from serial 5000.
Wren has started "35 Nm" from 6000, which Eva has cleared. Eva has then objected to "20 Nm" too, and
Eli has withdrawn DC-1. A second part and a second section have a zero-width space after their numbers.
"""
from built_server import EVERY_PUMP, move, revise, running, signed_in

TWIN_PART, TWIN_SECTION = "MS-200\u200b", "4.2\u200b"


def check(wren):
    assert {it["code"]: it["name"] for it in wren.call("parts/list")} == {"MS-200": "Seal", TWIN_PART: "Don't use"}
    for serial, expected in [
        (4999, ("20 Nm", "confirmed", [])),
        (5000, ("20 Nm", "wrong", [("Agreed", True)])),
        (6500, ("20 Nm", "wrong", [("Agreed", True)])),
        (6999, ("20 Nm", "wrong", [("Agreed", True)])),
        (7000, ("35 Nm", "confirmed", [])),
    ]:
        pages = {it["number"]: it for it in wren.call("manual/for_pump", serial=serial)["pages"]}
        page = pages["4.2"]
        objections = [(it["verdict"]["note"], it["objection"]["is_change_withdrawn"]) for it in page["objections"]]
        assert (page["text"], page["status"], objections) == expected, page
        assert pages[TWIN_SECTION]["text"] == "See the other 4.2", pages


with running("twins_and_two_objections.zip") as server:
    wren = signed_in("wren")
    parts = {it["code"]: it["id"] for it in wren.call("parts/list")}
    sections = {it["number"]: it["id"] for it in wren.call("standing/all")}
    assert (sorted(parts), sorted(sections)) == (["MS-200", TWIN_PART], ["4.2", TWIN_SECTION])

    was = {"code": TWIN_PART, "name": "Seal"}
    try:
        refusal = wren.call("parts/correct", id=parts[TWIN_PART], change={"was": was, "now": was | {"code": TWIN_PART.lower()}})
    except AssertionError as error:
        refusal = error
    assert "Another part has that number" in str(refusal), refusal
    wren.call("parts/correct", id=parts[TWIN_PART], change={"was": was, "now": was | {"name": "Don't use"}})
    revise(wren, sections[TWIN_SECTION], EVERY_PUMP, text="See the other 4.2")
    move(wren, sections["4.2"], 1, 7000, "Typo")
    check(wren)
    server.restart()
    check(wren)
