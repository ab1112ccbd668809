#!/usr/bin/env python3
"""Carries the longest note on every leaf of a book through 81 checks, in the built server."""
import pathlib
import sys

sys.path.insert(0, str(pathlib.Path(__file__).resolve().parent.parent / "test"))
from built_server import LONGEST_NOTE, Server

LEAVES = 1_472

with Server() as server:
    server.sign_in()
    entry = {"details": {"stock_number": "1", "title": "Atlas"}, "formula": "A-Z64"}
    book_id = server.call("catalog/add", typed=entry)
    signatures = [it["signature"] for it in server.call("books/one", id=book_id)["gatherings"]]

    def read_check(number):
        return server.call("checks/one", book_id=book_id, number=number)

    def begin():
        return read_check(server.call("checks/begin", book_id=book_id))["revision"]["handle"]

    def finish(handle):
        for signature in signatures:
            server.call("checks/set_examined", handle=handle, signature=signature, is_examined=True)
        server.call("checks/sign", seen=read_check(handle["check_key"][1])["revision"])

    first = begin()
    for signature in signatures:
        for number in range(1, 65):
            leaf = {"signature": signature, "number": number}
            note = {"was": "", "now": LONGEST_NOTE}
            server.call("checks/annotate", handle=first, leaf=leaf, typed=note)
    finish(first)
    for _ in range(2, 81):
        finish(begin())

    # These are the calls that the book's screens make.
    assert server.call("books/one", id=book_id)["last_check"]["number"] == 80
    past = server.call("books/past", id=book_id)
    assert [it["outcome"] for it in past["checks"][1:]] == [{"changed": 0, "worse": 0}] * 79
    assert str(past).count(LONGEST_NOTE) == LEAVES
    comparing = server.call("books/compare", id=book_id, to=80, **{"from": 1})
    assert [it["summary"]["number"] for it in comparing["chosen"]] == [1, 80]
    assert str(comparing).count(LONGEST_NOTE) == 2 * LEAVES
    for number in [1, 80]:
        assert str(read_check(number)).count(LONGEST_NOTE) == LEAVES

    finish(begin())
    assert read_check(81)["summary"]["sign_off"]["name"] == "Cataloger"
