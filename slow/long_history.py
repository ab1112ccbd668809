#!/usr/bin/env python3
"""Carries the longest note on every leaf of a book through 81 checks, in the built server."""
import pathlib
import sys

sys.path.insert(0, str(pathlib.Path(__file__).resolve().parent.parent / "test"))
from built_server import LONGEST_NOTE, Server

LEAVES = 1_472

with Server() as server:
    server.sign_in()
    entry = {"details": {"stock_number": "1", "title": "Atlas"}, "formula": "A-Z64"}
    book_id = server.call("catalog/add", typed=entry)
    first = server.begin(book_id)
    for signature in server.signatures(book_id):
        for number in range(1, 65):
            server.write_longest_note(first, {"signature": signature, "number": number})
    server.finish(first)
    for _ in range(2, 81):
        server.finish(server.begin(book_id))

    # These are the calls that the book's screens make.
    assert server.call("books/one", id=book_id)["last_check"]["number"] == 80
    past = server.call("books/past", id=book_id)
    assert [it["outcome"] for it in past["checks"][1:]] == [{"changed": 0, "worse": 0}] * 79
    assert str(past).count(LONGEST_NOTE) == LEAVES
    comparing = server.call("books/compare", id=book_id, to=80, **{"from": 1})
    assert [it["summary"]["number"] for it in comparing["chosen"]] == [1, 80]
    assert str(comparing).count(LONGEST_NOTE) == 2 * LEAVES
    for number in [1, 80]:
        assert str(server.read_check(book_id, number)).count(LONGEST_NOTE) == LEAVES

    server.finish(server.begin(book_id))
    assert server.read_check(book_id, 81)["summary"]["sign_off"]["name"] == "Cataloger"
