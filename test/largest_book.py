#!/usr/bin/env python3
"""Checks the largest book that's allowed through the built server, and reads it after a kill."""
import http.client
import json
import os
import subprocess
import time

PORT = int(os.environ["PORT"])
EMAIL, PASSWORD = "ida@example.com", "a-long-password"

# Notes on this many gatherings make the check larger than a request's body may be.
ANNOTATED_GATHERINGS = 26
LONGEST_NOTE = "𝔞" * 300


class Server:
    def __enter__(self):
        settings = dict(os.environ, ADMIN_EMAIL=EMAIL, ADMIN_PASSWORD=PASSWORD, DATA="data")
        with open("server.log", "a") as log:
            self.process = subprocess.Popen([os.environ["PROGRAM"]], env=settings, stderr=log)
        self.cookie = ""
        return self

    def __exit__(self, *_):
        self.process.kill()
        self.process.wait()

    def sign_in(self):
        for _ in range(200):
            try:
                return self.call("account/sign_in", email=EMAIL, password=PASSWORD)
            except ConnectionRefusedError:
                time.sleep(0.1)
        raise TimeoutError("the server didn't start")

    def call(self, export, **arguments):
        connection = http.client.HTTPConnection("127.0.0.1", PORT, timeout=30)
        headers = {
            "Content-Type": "application/json",
            "Origin": f"http://127.0.0.1:{PORT}",
            "Cookie": self.cookie,
        }
        body = json.dumps(arguments, ensure_ascii=False).encode()
        connection.request("POST", f"/_calls/{export}", body, headers)
        reply = connection.getresponse()
        text = reply.read()
        assert reply.status == 200, (export, reply.status, text)
        if cookies := reply.headers.get_all("Set-Cookie"):
            self.cookie = "; ".join(cookie.split(";")[0] for cookie in cookies)
        return json.loads(text or "null")


with Server() as server:
    server.sign_in()
    entry = {"details": {"stock_number": "1", "title": "Polyglot"}, "formula": "A-22R64"}
    book_id = server.call("catalog/add", typed=entry)
    server.call("checks/begin", book_id=book_id)
    handle = server.call("checks/one", book_id=book_id, number=1)["revision"]["handle"]
    signatures = [it["signature"] for it in server.call("books/one", id=book_id)["gatherings"]]
    for signature in signatures:
        server.call("checks/set_examined", handle=handle, signature=signature, is_examined=True)
    last_leaf = {"signature": "22R", "number": 64}
    server.call("checks/mark", handle=handle, leaf=last_leaf, flaw="loose", is_on=True)
    for signature in signatures[:ANNOTATED_GATHERINGS]:
        for number in range(1, 65):
            leaf = {"signature": signature, "number": number}
            note = {"was": "", "now": LONGEST_NOTE}
            server.call("checks/annotate", handle=handle, leaf=leaf, typed=note)
    shown = server.call("checks/one", book_id=book_id, number=1)
    server.call("checks/sign", seen=shown["revision"])

with Server() as server:
    server.sign_in()
    [book] = server.call("register/books")
    assert book["leaves"] == 32_000, book
    assert book["tally"] == {"missing": 0, "loose": 1, "stained": 0, "endangered": 1}, book
