#!/usr/bin/env python3
"""One account saves all that it may on a 256 MB server, and Maya can still check in."""
import datetime
import tempfile

from built_server import Server, join

TASKS, ENTRIES, NOTES = 200, 50_000, 5_000

# The server keeps a reply for a day, in case it's asked for again, until memory is half full.
REWORDINGS = 25_000


def longest(length, variant):
    return chr(0x1F300 + variant) * length  # Each of these takes four bytes.


def place(index):
    day = datetime.date(2026, 1, 1) - datetime.timedelta(days=index // TASKS)
    return {"number": index % TASKS + 1, "day": str(day)}


def task(variant):
    details = {"name": longest(80, variant), "helps": longest(300, variant)}
    return {"details": details, "support": "alongside"}


def fill(eve):
    for index in range(TASKS):
        eve.call("task_list/add", **task(index))
    eve.call("check_in/mark", **place(0), mark="fine_alone")
    note = ""
    for index in range(REWORDINGS):
        change = {"was": note, "now": longest(1_000, index % 2)}
        note = eve.call("check_in/write_note", **place(0), change=change)
    for index in range(1, ENTRIES):
        eve.call("check_in/mark", **place(index), mark="fine_alone")
    for index in range(1, NOTES):
        eve.call("check_in/write_note", **place(index), change={"was": "", "now": note})


def check_is_full(eve):
    assert "200 tasks" in eve.refusal("task_list/add", **task(TASKS))
    assert "50,000 entries" in eve.refusal("check_in/mark", **place(ENTRIES), mark="fine_alone")
    change = {"was": "", "now": "One more"}
    assert "5,000 entries" in eve.refusal("check_in/write_note", **place(NOTES), change=change)


def check_in(maya, day):
    maya.call("check_in/mark", number=1, day=day, mark="needed_help")
    maya.call("check_in/write_note", number=1, day=day, change={"was": "", "now": "Loud"})
    assert maya.call("check_in/on_day", day=day)["lines"][0]["entry"]["note"] == "Loud"


with tempfile.TemporaryDirectory() as folder:
    with Server(folder, STET_MEMORY="256M") as server:
        server.wait_for("^ready")
        maya, eve = join(server, "maya"), join(server, "eve")
        maya.call("task_list/add", details={"name": "Till", "helps": ""}, support="alongside")
        fill(eve)
        check_is_full(eve)
        check_in(maya, "2026-01-01")

    with Server(folder, STET_MEMORY="256M") as server:
        server.wait_for("^ready")
        check_is_full(eve)
        check_in(maya, "2026-01-02")
