#!/usr/bin/env python3
"""Gives the built server two years of one employee's check-ins, kills it, and reads them back."""
import datetime
import http.client
import json
import os
import re
import subprocess
import tempfile
import time

PORT = int(os.environ["PORT"])
CODE = r"mail: +(\w{4}-\w{4}-\w{4})$"
TASKS = 6
TODAY = datetime.datetime.now(datetime.timezone.utc).date()
DAYS = [TODAY - datetime.timedelta(days=back) for back in range(1, 731)]
WORKDAYS = [day for day in DAYS if day.weekday() < 5]


class Server:
    def __init__(self, folder):
        self.log = os.path.join(folder, "log")
        settings = {"DATA": os.path.join(folder, "data"), "SMTP": "log", "PORT": str(PORT)}
        with open(self.log, "w") as log:
            program = os.path.abspath(os.environ["PROGRAM"])
            self.process = subprocess.Popen([program], env=settings, stdout=log, stderr=log)

    def __enter__(self):
        return self

    def __exit__(self, *_):
        self.process.kill()
        self.process.wait()

    def wait_for(self, pattern):
        for _ in range(600):
            with open(self.log) as log:
                if found := re.search(pattern, log.read(), re.MULTILINE):
                    return found
            time.sleep(0.1)
        raise SystemExit(f"The server never logged {pattern}")


class Client:
    cookie = ""

    def call(self, export, **arguments):
        connection = http.client.HTTPConnection("127.0.0.1", PORT, timeout=60)
        headers = {"content-type": "application/json", "cookie": self.cookie}
        connection.request("POST", f"/_calls/{export}", json.dumps(arguments), headers)
        reply = connection.getresponse()
        body = reply.read()
        connection.close()
        assert reply.status < 300, (export, reply.status, body)
        if cookies := reply.headers.get_all("set-cookie"):
            self.cookie = "; ".join(cookie.split(";")[0] for cookie in cookies)
        return json.loads(body or "null")


def join(server):
    maya = Client()
    profile = {"name": "Maya", "role": "employee", "time_zone": "UTC"}
    form = {"profile": profile, "email": "maya@example.com", "password": "a-long-password"}
    maya.call("account/join", **form, code=None)
    maya.call("account/join", **form, code=server.wait_for(CODE).group(1))
    return maya


# Every entry is fine alone, except that each task but the first ends with a day of help.
def check_in_for_two_years(maya):
    for number in range(1, TASKS + 1):
        details = {"name": f"Task {number}", "helps": ""}
        maya.call("task_list/add", details=details, support="alongside")
        for day in WORKDAYS:
            mark = "needed_help" if number > 1 and day == WORKDAYS[0] else "fine_alone"
            maya.call("check_in/mark", number=number, day=str(day), mark=mark)


with tempfile.TemporaryDirectory() as folder:
    with Server(folder) as server:
        server.wait_for("^ready")
        maya = join(server)
        check_in_for_two_years(maya)

    with Server(folder) as server:
        server.wait_for("^ready")
        assert len(maya.call("journal/rows")) == TASKS * len(WORKDAYS)
        assert [offer["task_number"] for offer in maya.call("offers/open")] == [1]
