#!/usr/bin/env python3
"""Checks the largest book that's allowed through the built server, and reads it after a kill."""
from built_server import Server

# Notes on this many gatherings make the check larger than a request's body may be.
ANNOTATED_GATHERINGS = 26

with Server() as server:
    server.sign_in()
    entry = {"details": {"stock_number": "1", "title": "Polyglot"}, "formula": "A-22R64"}
    book_id = server.call("catalog/add", typed=entry)
    handle = server.begin(book_id)
    server.examine_all(handle)  # Each edit saves the whole check, so this is quicker before the notes.
    last_leaf = {"signature": "22R", "number": 64}
    server.call("checks/mark", handle=handle, leaf=last_leaf, flaw="loose", is_on=True)
    for signature in server.signatures(book_id)[:ANNOTATED_GATHERINGS]:
        for number in range(1, 65):
            server.write_longest_note(handle, {"signature": signature, "number": number})
    server.sign(handle)

with Server() as server:
    server.sign_in()
    [book] = server.call("register/books")
    assert book["leaves"] == 32_000, book
    assert book["tally"] == {"missing": 0, "loose": 1, "stained": 0, "endangered": 1}, book
