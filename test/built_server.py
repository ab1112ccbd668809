"""Starts the built server for a script, and calls its exports as the first cataloger."""
import http.client
import json
import os
import subprocess
import time

PORT = int(os.environ["PORT"])
EMAIL, PASSWORD = "ida@example.com", "a-long-password"
LONGEST_NOTE = "𝔞" * 300


class Server:
    def __enter__(self):
        settings = dict(os.environ, ADMIN_EMAIL=EMAIL, ADMIN_PASSWORD=PASSWORD, DATA="data")
        with open("server.log", "a") as log:
            self.process = subprocess.Popen([os.environ["PROGRAM"]], env=settings, stderr=log)
        self.cookie = ""
        return self

    def __exit__(self, *_):
        self.process.kill()
        self.process.wait()

    def sign_in(self):
        for _ in range(200):
            try:
                return self.call("account/sign_in", email=EMAIL, password=PASSWORD)
            except ConnectionRefusedError:
                time.sleep(0.1)
        raise TimeoutError("the server didn't start")

    def call(self, export, **arguments):
        connection = http.client.HTTPConnection("127.0.0.1", PORT, timeout=30)
        headers = {
            "Content-Type": "application/json",
            "Origin": f"http://127.0.0.1:{PORT}",
            "Cookie": self.cookie,
        }
        body = json.dumps(arguments, ensure_ascii=False).encode()
        connection.request("POST", f"/_calls/{export}", body, headers)
        reply = connection.getresponse()
        text = reply.read()
        assert reply.status == 200, (export, reply.status, text)
        if cookies := reply.headers.get_all("Set-Cookie"):
            self.cookie = "; ".join(cookie.split(";")[0] for cookie in cookies)
        return json.loads(text or "null")

    def signatures(self, book_id):
        return [it["signature"] for it in self.call("books/one", id=book_id)["gatherings"]]

    def read_check(self, book_id, number):
        return self.call("checks/one", book_id=book_id, number=number)

    def handle_of(self, book_id, number):
        return self.read_check(book_id, number)["revision"]["handle"]

    def begin(self, book_id):
        """Begins a check on the shelf, and returns its handle."""
        return self.handle_of(book_id, self.call("checks/begin", book_id=book_id))

    def write_longest_note(self, handle, leaf):
        self.call("checks/annotate", handle=handle, leaf=leaf, typed={"was": "", "now": LONGEST_NOTE})

    def examine_all(self, handle):
        book_id, _ = handle["check_key"]
        for signature in self.signatures(book_id):
            self.call("checks/set_examined", handle=handle, signature=signature, is_examined=True)

    def sign(self, handle):
        self.call("checks/sign", seen=self.read_check(*handle["check_key"])["revision"])

    def finish(self, handle):
        self.examine_all(handle)
        self.sign(handle)
