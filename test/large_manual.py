#!/usr/bin/env python3
"""Fills the built server with a large manual, and reads its board back after a restart."""
import json
import os
import re
import subprocess
import time
import urllib.error
import urllib.request

URL = os.environ["URL"]
PASSWORD = "a-long-test-password"
PARTS, SECTIONS, CHANGES = 200, 150, 1000


def wait_for(condition):
    for _ in range(300):
        if found := condition():
            return found
        time.sleep(0.1)
    raise TimeoutError(condition.__name__)


def is_up():
    try:
        return urllib.request.urlopen(f"{URL}/healthz", timeout=5).status == 200
    except OSError:
        return False


def start():
    settings = {"ADMIN_EMAIL": "admin@example.com", "ADMIN_PASSWORD": PASSWORD, "SMTP": "log"}
    with open("server.log", "a") as log:
        return subprocess.Popen([os.environ["PROGRAM"]], env=os.environ | settings, stdout=log, stderr=log)


class Person:
    def __init__(self):
        self.browser = urllib.request.build_opener(urllib.request.HTTPCookieProcessor())

    def call(self, path, **arguments):
        headers = {"content-type": "application/json", "origin": URL}
        request = urllib.request.Request(f"{URL}/_calls/{path}", json.dumps(arguments).encode(), headers)
        try:
            return json.loads(self.browser.open(request, timeout=30).read() or "null")
        except urllib.error.HTTPError as refusal:
            raise AssertionError(f"{path}: {refusal.code} {refusal.read()}") from None


def mailed_code():
    with open("server.log") as log:
        return re.search(r"/reset#([\w.-]+)", log.read())


def sign_in():
    writer, engineer = Person(), Person()
    writer.call("account/sign_in", email="admin@example.com", password=PASSWORD)
    writer.call("people/invite", name="Eli", email="eli@example.com", role="engineer")
    engineer.call("reset/set_password", code=wait_for(mailed_code)[1], password=PASSWORD)
    engineer.call("account/sign_in", email="eli@example.com", password=PASSWORD)
    return writer, engineer


def fill(writer, engineer):
    """Section n describes parts n to n + 4, and is cleared for every change before serial 5000."""
    parts = [writer.call("parts/add", details={"code": f"P{n}", "name": f"Part {n}"}) for n in range(PARTS)]
    for n in range(CHANGES):
        change = {"part_id": parts[n % PARTS], "first_serial": 1000 + 10 * n, "summary": "x" * 300}
        engineer.call("changes/log", change=change)
    for n in range(SECTIONS):
        typed = {"number": str(n), "title": "A section", "part_ids": parts[n : n + 5], "text": "泵" * 20_000}
        writer.call("sections/add", typed=typed)
    for section in engineer.call("standing/all"):
        early = [check for check in section["checks"] if check["first_serial"] < 5000]
        answers = [{"subject": check["subject"], "finding": "still_right", "note": ""} for check in early]
        engineer.call("verdicts/check_in", id=section["id"], opened=1, verdict_count=0, answers=answers)


def check(engineer):
    # Serial 5000 is where part 0 changes for the third time, and each later part follows by 10.
    doubts = [section["band"]["unconfirmed_from"] for section in engineer.call("standing/all")]
    assert doubts == [5000 + 10 * n for n in range(SECTIONS)], doubts
    assert engineer.call("to_do/count") == SECTIONS
    for query in ["standing/all", "to_do/count", "change_log/list", "parts/with_uses"]:
        began = time.monotonic()
        engineer.call(query)
        print(f"{query}: {1000 * (time.monotonic() - began):.0f} ms")


server = start()
try:
    wait_for(is_up)
    writer, engineer = sign_in()
    fill(writer, engineer)
    server.kill()
    server.wait()
    server = start()
    wait_for(is_up)
    check(engineer)
finally:
    server.kill()
