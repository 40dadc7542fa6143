#!/usr/bin/env python3
"""Fills the built server with a large manual, and reads its board back after a restart."""
import time

from built_server import EVERY_PUMP, invite_eli, move, revise, running, signed_in

PARTS, SECTIONS, CHANGES, WORDINGS, MOVES = 200, 150, 1000, 200, 100


def version(revision, move_count=0):
    return {"revision": revision, "move_count": move_count}


def fill(writer, engineer):
    """Section n describes parts n to n + 4, and is cleared for every change before serial 5000."""
    parts = [writer.call("parts/add", details={"code": f"P{n}", "name": f"Part {n}"}) for n in range(PARTS)]
    for n in range(CHANGES):
        change = {"part_id": parts[n % PARTS], "first_serial": 1000 + 10 * n, "summary": "x" * 300}
        engineer.call("changes/log", change=change)
    for n in range(SECTIONS):
        typed = {"number": str(n), "title": "A section", "part_ids": parts[n : n + 5], "text": "泵" * 20_000}
        writer.call("sections/add", typed=typed)
    for section in engineer.call("standing/all"):
        early = [check for check in section["wordings"][0]["batches"][0]["checks"] if check["first_serial"] < 5000]
        answers = [{"subject": check["subject"], "finding": "still_right", "note": ""} for check in early]
        engineer.call("verdicts/check_in", id=section["id"], first_serial=1, opened=version(1), verdict_count=0, answers=answers)


def retire_a_wrong_section(writer, engineer):
    """It has an objection over every change, and then loses all but one of its parts."""
    parts = sorted(part["id"] for part in writer.call("parts/list"))
    was = {"number": "old", "title": "A section", "part_ids": parts, "text": "Words"}
    section_id = writer.call("sections/add", typed=was)

    def object_to_everything(revision):
        seen = engineer.call("history/of_section", id=section_id)["standing"]
        checks = seen["wordings"][0]["batches"][0]["checks"]
        answers = [{"subject": check["subject"], "finding": "needs_rewrite", "note": "x" * 500} for check in checks]
        engineer.call("verdicts/check_in", id=section_id, first_serial=1, opened=version(revision), verdict_count=seen["verdict_count"], answers=answers)

    object_to_everything(1)
    revise(writer, section_id, EVERY_PUMP, part_ids=parts[:1])
    object_to_everything(2)
    writer.call("sections/retire", id=section_id, revision=2, reason="泵" * 300)


def split_the_last_section(writer, engineer):
    """It gets a wording for each of many pumps, which come after every change, and each is cleared."""
    section_id = engineer.call("standing/all")[-1]["id"]
    pumps = EVERY_PUMP
    for n in range(1, WORDINGS):
        revise(writer, section_id, pumps, new_from=20_000 + n, text=f"{n:03}" + "泵" * 19_997)
        pumps = pumps | {"first": 20_000 + n}
    seen = engineer.call("standing/all")[-1]
    count = seen["verdict_count"]
    for wording in seen["wordings"][1:]:
        answers = [{"subject": check["subject"], "finding": "still_right", "note": ""} for check in wording["batches"][0]["checks"]]
        opened = {"first_serial": wording["pumps"]["first"], "opened": version(WORDINGS), "verdict_count": count}
        engineer.call("verdicts/check_in", id=section_id, answers=answers, **opened)
        count += len(answers)


def move_a_wording(writer, engineer):
    """The first section's second wording creeps later, and is objected to before each move."""
    section_id = engineer.call("standing/all")[0]["id"]
    revise(writer, section_id, EVERY_PUMP, new_from=30_000, text="Other words")
    for n in range(MOVES):
        seen = engineer.call("history/of_section", id=section_id)["standing"]
        answers = [{"subject": "original", "finding": "needs_rewrite", "note": str(n)}]
        opened = {"first_serial": 30_000 + n, "opened": version(2, move_count=n), "verdict_count": seen["verdict_count"]}
        engineer.call("verdicts/check_in", id=section_id, answers=answers, **opened)
        move(writer, section_id, 1, 30_001 + n, "泵" * 300)


def check(engineer):
    # Serial 5000 is where part 0 changes for the third time, and each later part follows by 10.
    doubts = [section["wordings"][0]["batches"][0]["band"]["unconfirmed_from"] for section in engineer.call("standing/all")]
    assert doubts == [5000 + 10 * n for n in range(SECTIONS)], doubts
    assert engineer.call("to_do/count") == SECTIONS
    report = engineer.call("standing/report", serial=1)
    assert len(report["sections"]) == SECTIONS
    [retired] = report["retired"]
    assert [check["status"] for check in retired["wordings"][0]["batches"][0]["checks"]] == ["wrong"] * (CHANGES + 1)
    pages = engineer.call("manual/for_pump", serial=20_100)["pages"]
    assert [page["text"][:3] for page in pages] == ["泵泵泵"] * (SECTIONS - 1) + ["100"]
    moved = engineer.call("manual/for_pump", serial=30_042)["pages"][0]
    assert (moved["revision"], [it["verdict"]["note"] for it in moved["objections"]]) == (1, ["42"]), moved
    split = engineer.call("standing/all")[-1]
    assert [it["band"] for wording in split["wordings"][1:] for it in wording["batches"]] == [{}] * (WORDINGS - 1)
    queries = dict.fromkeys(["standing/all", "to_do/count", "to_do/piles", "change_log/list", "parts/with_uses"], {})
    queries |= {"manual/for_pump": {"serial": 20_100}, "history/of_section": {"id": split["id"]}}
    for query, arguments in queries.items():
        began = time.monotonic()
        engineer.call(query, **arguments)
        print(f"{query}: {1000 * (time.monotonic() - began):.0f} ms")


with running() as server:
    writer = signed_in("admin")
    engineer = invite_eli(writer)
    fill(writer, engineer)
    retire_a_wrong_section(writer, engineer)
    split_the_last_section(writer, engineer)
    move_a_wording(writer, engineer)
    server.restart()
    check(engineer)
