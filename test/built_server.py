"""Starts the built server and calls its exports, for the scripts in this folder."""
import http.client
import json
import os
import re
import subprocess
import time
import uuid

PORT = int(os.environ["PORT"])
CODE = r"mail: +(\w{4}-\w{4}-\w{4})$"

# It opens again by itself after it's closed.
connection = http.client.HTTPConnection("127.0.0.1", PORT, timeout=60)


class Server:
    def __init__(self, folder, **more_settings):
        self.log = os.path.join(folder, "log")
        settings = {"DATA": os.path.join(folder, "data"), "SMTP": "log", "PORT": str(PORT)}
        with open(self.log, "w") as log:
            program = os.path.abspath(os.environ["PROGRAM"])
            self.process = subprocess.Popen(
                [program], env=settings | more_settings, stdout=log, stderr=log
            )

    def __enter__(self):
        return self

    def __exit__(self, *_):
        connection.close()
        self.process.kill()
        self.process.wait()

    def logged(self, pattern):
        with open(self.log) as log:
            return re.findall(pattern, log.read(), re.MULTILINE)

    def wait_for(self, pattern, count=1):
        for _ in range(600):
            if len(found := self.logged(pattern)) >= count:
                return found[-1]
            time.sleep(0.1)
        raise SystemExit(f"The server never logged {pattern}")


class Client:
    cookie = ""

    # Each call has an idempotency key, as the page's do, since the server keeps those too.
    def post(self, export, **arguments):
        headers = {
            "content-type": "application/json",
            "cookie": self.cookie,
            "idempotency-key": uuid.uuid4().hex,
        }
        sent = json.dumps(arguments, ensure_ascii=False).encode()
        connection.request("POST", f"/_calls/{export}", sent, headers)
        reply = connection.getresponse()
        body = reply.read()
        if cookies := reply.headers.get_all("set-cookie"):
            self.cookie = "; ".join(cookie.split(";")[0] for cookie in cookies)
        return reply.status, body

    def call(self, export, **arguments):
        status, body = self.post(export, **arguments)
        assert status < 300, (export, status, body)
        return json.loads(body or "null")

    def refusal(self, export, **arguments):
        status, body = self.post(export, **arguments)
        assert status == 400, (export, status, body)
        return json.loads(body)["message"]


def join(server, name, role="employee"):
    client = Client()
    profile = {"name": name, "role": role, "time_zone": "UTC"}
    form = {"profile": profile, "email": f"{name}@example.com", "password": "a-long-password"}
    mailed = len(server.logged(CODE))
    client.call("account/join", **form, code=None)
    client.call("account/join", **form, code=server.wait_for(CODE, mailed + 1))
    return client
