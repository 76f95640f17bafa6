"""Runs the built server for a script, and calls it. PROGRAM and PORT say what to run, and where."""
import http.client
import json
import os
import re
import subprocess
import threading


class Server:
    def __enter__(self):
        self.codes = {}
        self.mailed = threading.Condition()
        self.start()
        return self

    def __exit__(self, *_):
        self.kill()

    def start(self):
        settings = {"SMTP": "log", "MAIL_FROM": "carpool@example.com", "STAFF_DOMAINS": "example.com"}
        self.process = subprocess.Popen(
            [os.environ["PROGRAM"]],
            env={**os.environ, **settings},
            stdout=subprocess.PIPE,
            stderr=subprocess.PIPE,
            text=True,
        )
        threading.Thread(target=self.read_codes, args=[self.process.stderr], daemon=True).start()
        assert self.process.stdout.readline(), "the server didn't start"

    def kill(self):
        self.process.kill()
        self.process.wait()

    def read_codes(self, log):
        """With SMTP=log, mail is printed in the log."""
        address = None
        for line in log:
            if to := re.search(r"(\w+)@example\.com", line.replace("carpool@", "")):
                address = to[0]
            if code := re.search(r"this code: ([\w-]+)", line):
                with self.mailed:
                    self.codes[address] = code[1]
                    self.mailed.notify_all()

    def call(self, status, method, path, body=None, token=None, source="127.0.0.1"):
        headers = {"content-type": "application/json"}
        if token:
            headers["authorization"] = f"Bearer {token}"
        connection = http.client.HTTPConnection(
            "127.0.0.1", int(os.environ["PORT"]), timeout=60, source_address=(source, 0)
        )
        connection.request(method, path, body and json.dumps(body), headers)
        reply = connection.getresponse()
        text = reply.read()
        connection.close()
        assert reply.status == status, (method, path, reply.status, text)
        return json.loads(text) if text else None

    def sign_up(self, name, source="127.0.0.1"):
        email = f"{name}@example.com"
        self.call(202, "POST", "/codes", {"email": email}, source=source)
        with self.mailed:
            assert self.mailed.wait_for(lambda: email in self.codes, 60), "no code was mailed"
        form = {"email": email, "password": "a long password", "code": self.codes[email]}
        return self.call(201, "POST", "/join", form, source=source)["token"]
