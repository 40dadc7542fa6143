"""Starts the built server for a script, and calls it as a person's browser would."""
import contextlib
import json
import os
import re
import subprocess
import time
import urllib.error
import urllib.request
import zipfile
from pathlib import Path

URL = os.environ["URL"]
PASSWORD = "a-long-test-password"
EVERY_PUMP = {"first": 1, "last": 999_999_999_999}


def wait_for(condition):
    for _ in range(300):
        if found := condition():
            return found
        time.sleep(0.1)
    raise TimeoutError(condition.__name__)


def is_up():
    try:
        return urllib.request.urlopen(f"{URL}/healthz", timeout=5).status == 200
    except OSError:
        return False


class Server:
    def start(self):
        settings = {"ADMIN_EMAIL": "admin@example.com", "ADMIN_PASSWORD": PASSWORD, "SMTP": "log"}
        with open("server.log", "a") as log:
            self.process = subprocess.Popen([os.environ["PROGRAM"]], env=os.environ | settings, stdout=log, stderr=log)

    def kill(self):
        self.process.kill()
        self.process.wait()

    def restart(self):
        self.kill()
        self.start()
        wait_for(is_up)


@contextlib.contextmanager
def running(saved=None):
    """Runs the server for a `with` block. `saved` names a zip in data/ for it to open."""
    if saved:
        with zipfile.ZipFile(Path(__file__).parent / "data" / saved) as archive:
            archive.extractall(os.environ.get("DATA", "data"))
    server = Server()
    server.start()
    try:
        wait_for(is_up)
        yield server
    finally:
        server.kill()


class Person:
    def __init__(self):
        self.browser = urllib.request.build_opener(urllib.request.HTTPCookieProcessor())

    def call(self, path, **arguments):
        headers = {"content-type": "application/json", "origin": URL}
        request = urllib.request.Request(f"{URL}/_calls/{path}", json.dumps(arguments).encode(), headers)
        try:
            return json.loads(self.browser.open(request, timeout=30).read() or "null")
        except urllib.error.HTTPError as refusal:
            raise AssertionError(f"{path}: {refusal.code} {refusal.read()}") from None


def signed_in(name):
    person = Person()
    person.call("account/sign_in", email=f"{name}@example.com", password=PASSWORD)
    return person


def revise(writer, section_id, pumps, new_from=None, move_count=0, **edits):
    was = writer.call("sections/details", id=section_id, first_serial=pumps["first"], move_count=move_count)
    now = {"details": was["details"] | edits, "new_from": new_from}
    writer.call("sections/revise", id=section_id, opened={"pumps": pumps, "move_count": move_count}, change={"was": was, "now": now}, note="")


def move(writer, section_id, position, to, reason):
    """Moves the wording at this position, counting from 0."""
    seen = writer.call("history/of_section", id=section_id)["standing"]
    earlier, later = ({"pumps": it["pumps"], "move_count": len(seen["moves"])} for it in seen["wordings"][position - 1 : position + 1])
    writer.call("moves/move", id=section_id, earlier=earlier, later=later, to=to, reason=reason)


def mailed_code():
    with open("server.log") as log:
        return re.search(r"/reset#([\w.-]+)", log.read())


def invite_eli(admin):
    """Invites an engineer, who chooses a password and signs in."""
    admin.call("people/invite", name="Eli", email="eli@example.com", role="engineer")
    Person().call("reset/set_password", code=wait_for(mailed_code)[1], password=PASSWORD)
    return signed_in("eli")
