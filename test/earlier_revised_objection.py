#!/usr/bin/env python3
"""Opens data that was saved before objections outlasted revisions, and finds that one stands.

In it, Eli has cleared 4.2 for the original design and objected over DC-1, from serial 5000, and its
writer has then added a space. The release that saved it showed 4.2 as unchecked for every pump.
"""
from built_server import running, signed_in

with running("revised_objection.zip"):
    engineer = signed_in("eli")
    [section] = engineer.call("standing/all")
    assert section["revision"] == 2, section
    [wording] = section["wordings"]
    [batch] = wording["batches"]
    assert batch["band"] == {"unconfirmed_from": 1, "wrong_from": 5000}, section
    original, change = batch["checks"]
    assert original["status"] == "unchecked", original
    assert change["verdict"]["note"] == "It has no spring now.", change
    assert change["objection"]["is_revised_since"], change
    assert engineer.call("history/of_section", id=section["id"])["events"] == []
