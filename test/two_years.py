#!/usr/bin/env python3
"""Gives the built server two years of one employee's check-ins, kills it, and reads them back."""
import datetime
import tempfile

from built_server import Server, join

TASKS = 6
TODAY = datetime.datetime.now(datetime.timezone.utc).date()
DAYS = [TODAY - datetime.timedelta(days=back) for back in range(1, 731)]
WORKDAYS = [day for day in DAYS if day.weekday() < 5]


# Every entry is fine alone, except that each task but the first ends with a day of help.
def check_in_for_two_years(maya):
    for number in range(1, TASKS + 1):
        details = {"name": f"Task {number}", "helps": ""}
        maya.call("task_list/add", details=details, support="alongside")
        for day in WORKDAYS:
            mark = "needed_help" if number > 1 and day == WORKDAYS[0] else "fine_alone"
            maya.call("check_in/mark", number=number, day=str(day), mark=mark)


with tempfile.TemporaryDirectory() as folder:
    with Server(folder) as server:
        server.wait_for("^ready")
        maya = join(server, "maya")
        check_in_for_two_years(maya)

    with Server(folder) as server:
        server.wait_for("^ready")
        assert len(maya.call("journal/rows")) == TASKS * len(WORKDAYS)
        assert [offer["task_number"] for offer in maya.call("offers/open")] == [1]
