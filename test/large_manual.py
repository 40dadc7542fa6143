#!/usr/bin/env python3
"""Fills the built server with a large manual, and reads its board back after a restart."""
import time

from built_server import is_up, sign_in, start, wait_for

PARTS, SECTIONS, CHANGES = 200, 150, 1000
LAST_SERIAL = 999_999_999_999


def fill(writer, engineer):
    """Section n describes parts n to n + 4, and is cleared for every change before serial 5000."""
    parts = [writer.call("parts/add", details={"code": f"P{n}", "name": f"Part {n}"}) for n in range(PARTS)]
    for n in range(CHANGES):
        change = {"part_id": parts[n % PARTS], "first_serial": 1000 + 10 * n, "summary": "x" * 300}
        engineer.call("changes/log", change=change)
    for n in range(SECTIONS):
        typed = {"number": str(n), "title": "A section", "part_ids": parts[n : n + 5], "text": "泵" * 20_000}
        writer.call("sections/add", typed=typed)
    for section in engineer.call("standing/all"):
        early = [check for check in section["wordings"][0]["checks"] if check["first_serial"] < 5000]
        answers = [{"subject": check["subject"], "finding": "still_right", "note": ""} for check in early]
        engineer.call("verdicts/check_in", id=section["id"], first_serial=1, opened=1, verdict_count=0, answers=answers)


def retire_a_wrong_section(writer, engineer):
    """It has an objection over every change, and then loses all but one of its parts."""
    parts = sorted(part["id"] for part in writer.call("parts/list"))
    was = {"number": "old", "title": "A section", "part_ids": parts, "text": "Words"}
    section_id = writer.call("sections/add", typed=was)

    def object_to_everything(revision):
        seen = engineer.call("history/of_section", id=section_id)["standing"]
        checks = seen["wordings"][0]["checks"]
        answers = [{"subject": check["subject"], "finding": "needs_rewrite", "note": "x" * 500} for check in checks]
        engineer.call("verdicts/check_in", id=section_id, first_serial=1, opened=revision, verdict_count=seen["verdict_count"], answers=answers)

    object_to_everything(1)
    change = {"was": {"details": was}, "now": {"details": was | {"part_ids": parts[:1]}}}
    writer.call("sections/revise", id=section_id, opened={"first": 1, "last": LAST_SERIAL}, change=change, note="")
    object_to_everything(2)
    writer.call("sections/retire", id=section_id, revision=2, reason="泵" * 300)


def check(engineer):
    # Serial 5000 is where part 0 changes for the third time, and each later part follows by 10.
    doubts = [section["wordings"][0]["band"]["unconfirmed_from"] for section in engineer.call("standing/all")]
    assert doubts == [5000 + 10 * n for n in range(SECTIONS)], doubts
    assert engineer.call("to_do/count") == SECTIONS
    report = engineer.call("standing/report", serial=1)
    assert len(report["sections"]) == SECTIONS
    [retired] = report["retired"]
    assert [check["status"] for check in retired["wordings"][0]["checks"]] == ["wrong"] * (CHANGES + 1)
    for query in ["standing/all", "to_do/count", "change_log/list", "parts/with_uses"]:
        began = time.monotonic()
        engineer.call(query)
        print(f"{query}: {1000 * (time.monotonic() - began):.0f} ms")


server = start()
try:
    wait_for(is_up)
    writer, engineer = sign_in()
    fill(writer, engineer)
    retire_a_wrong_section(writer, engineer)
    server.kill()
    server.wait()
    server = start()
    wait_for(is_up)
    check(engineer)
finally:
    server.kill()
