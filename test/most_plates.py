#!/usr/bin/env python3
"""Takes the largest book, with the most inserts and plates, through a loan in the built server.

Then corrects all of its captions.
"""
from built_server import Server

LONGEST_CAPTION = "𝔞" * 100
LETTERS = "ABCDEFGHIKLMNOPQRSTVXYZ"

# These all but fill the formula's 10,000 characters.
inserts = [f"{signature}{number}+9" for signature in [*LETTERS, "2A", "2B", "2C"] for number in range(1, 65)]
formula = f"A-22R64({','.join(inserts)})"

with Server() as server:
    server.sign_in()
    details = {"stock_number": "1", "title": "Atlas"}
    plates = "\n".join([f"after 22R64: {LONGEST_CAPTION}"] * 500)
    book_id = server.call("catalog/add", typed={"details": details, "formula": formula, "plates": plates})
    terms = {"borrower": {"kind": "fair", "name": "York"}, "due": "9999-01-01"}
    server.finish(server.handle_of(book_id, server.call("loans/send_out", book_id=book_id, terms=terms)))
    handle = server.handle_of(book_id, server.call("loans/check_in", key=[book_id, 1]))
    last_leaf = {"signature": "22R", "number": 64}
    server.call("checks/mark", handle=handle, leaf=last_leaf, flaw="loose", is_on=True)
    for number in range(1, 501):
        plate = dict(last_leaf, addition={"plate": ["after", number]})
        server.write_longest_note(handle, plate)
    server.call("checks/mark", handle=handle, leaf=plate, flaw="missing", is_on=True)
    server.finish(handle)

with Server() as server:
    server.sign_in()
    was = server.call("catalog/entry", id=book_id)
    assert was["plates"] == plates and len(was["formula"]) > 10_000
    now = dict(was, details=dict(was["details"], title="Great Atlas"), plates=plates.replace("𝔞", "𝔟"))
    assert server.call("catalog/update", id=book_id, typed={"was": was, "now": now}) == now

    [book] = server.call("register/books")
    assert book["leaves"] == 32_000 + 9 * len(inserts), book
    assert book["tally"] == {"missing": 1, "loose": 1, "stained": 0, "endangered": 500}, book
    [loan] = server.call("register/all_loans")
    assert loan["on_return"]["outcome"] == {"changed": 501, "worse": 2}, loan
    assert server.call("books/past", id=book_id)["checks"][1]["outcome"] == {"changed": 501, "worse": 2}
    assert server.call("books/compare", id=book_id, to=2, **{"from": 1})["chosen"]

with Server() as server:
    server.sign_in()
    assert server.call("catalog/entry", id=book_id) == now
    assert len(server.call("books/one", id=book_id)["last_corrected"]["by_plate"]) == 500
    for check in server.call("books/compare", id=book_id, to=2, **{"from": 1})["chosen"]:
        assert [plate["caption"] for plate in check["as_signed"][-1]["plates"]] == [LONGEST_CAPTION] * 500
