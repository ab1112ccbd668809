#!/usr/bin/env python3
"""Checks the largest book that's allowed through the built server, and reads it after a kill."""
from built_server import LONGEST_NOTE, Server

# Notes on this many gatherings make the check larger than a request's body may be.
ANNOTATED_GATHERINGS = 26

with Server() as server:
    server.sign_in()
    entry = {"details": {"stock_number": "1", "title": "Polyglot"}, "formula": "A-22R64"}
    book_id = server.call("catalog/add", typed=entry)
    server.call("checks/begin", book_id=book_id)
    handle = server.call("checks/one", book_id=book_id, number=1)["revision"]["handle"]
    signatures = [it["signature"] for it in server.call("books/one", id=book_id)["gatherings"]]
    for signature in signatures:
        server.call("checks/set_examined", handle=handle, signature=signature, is_examined=True)
    last_leaf = {"signature": "22R", "number": 64}
    server.call("checks/mark", handle=handle, leaf=last_leaf, flaw="loose", is_on=True)
    for signature in signatures[:ANNOTATED_GATHERINGS]:
        for number in range(1, 65):
            leaf = {"signature": signature, "number": number}
            note = {"was": "", "now": LONGEST_NOTE}
            server.call("checks/annotate", handle=handle, leaf=leaf, typed=note)
    shown = server.call("checks/one", book_id=book_id, number=1)
    server.call("checks/sign", seen=shown["revision"])

with Server() as server:
    server.sign_in()
    [book] = server.call("register/books")
    assert book["leaves"] == 32_000, book
    assert book["tally"] == {"missing": 0, "loose": 1, "stained": 0, "endangered": 1}, book
