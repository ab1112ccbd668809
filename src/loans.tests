import calls { Seen }
import tasks
import test_tabs { css }
import server/scenarios { TestClient, becomes_true, wait }
import ./books
import ./helpers {
  amend_to, begun, discard_check, enter, examine_all, finish, joined, lend, seen_by, signed_in,
  take_back, terms_for,
}
import ./main { play, play_in }
import ./register

with scenarios

fn loan_of(person: TestClient, book_id: Str) -> LoanView? {
  person.send(Server.books.one(book_id)).loan
}

test "a book that's out can only be checked back in, and only once" {
  play(() => {
    (id, ann) = (enter(signed_in("admin")), joined("ann"))
    key = lend(ann, id)
    expect take_back(ann, key) fails e and e.message == "ann is already checking this book."
    finish(ann, key)
    expect lend(ann, id) fails e and e.message == "This book has gone to York, and isn't back."
    expect begun(ann, id) fails e and e.message == "This book has gone to York, and isn't back."

    finish(ann, take_back(ann, key))
    expect loan_of(ann, id) is none
    finish(ann, lend(ann, id, terms_for("Bath")))
    expect take_back(ann, key) fails e and e.message.contains("already been checked back in")
    expect amend_to(ann, key, terms_for("York"), terms_for("York", "2027-04-01")) fails e
      and e.message.contains("already been checked back in")
  })
}

test "discarding the outgoing check cancels the loan, and discarding the return leaves it out" {
  play(() => {
    (id, ann) = (enter(signed_in("admin")), joined("ann"))
    discard_check(ann, lend(ann, id))
    expect loan_of(ann, id) is none
    key = lend(ann, id)
    finish(ann, key)
    discard_check(ann, take_back(ann, key))
    expect loan_of(ann, id)?.stage == :out
  })
}

test "the borrower is part of what's signed" {
  play(() => {
    (cat, ann) = (signed_in("admin"), joined("ann"))
    key = lend(ann, enter(cat))
    examine_all(ann, key)
    stale = seen_by(ann, key)
    amend_to(cat, key, terms_for("York"), terms_for("Bath"))
    expect ann.send(Server.checks.sign(Seen.of(stale.revision))) fails e
      and e.code == "changed_elsewhere"
    finish(ann, key)
    expect amend_to(cat, key, terms_for("Bath"), terms_for("York")) fails e
      and e.message.contains("can't be changed")
  })
}

test "a loan is overdue from the day after it's due, which can't be set in the past" {
  play(() => {
    cat = signed_in("admin")
    id = enter(cat)
    expect lend(cat, id, terms_for("York", "2027-02-28")) fails e and e.message.contains("passed")
    due_today = terms_for("York", "2027-03-01")
    key = lend(cat, id, due_today)
    finish(cat, key)
    wait(14h)
    expect loan_of(cat, id)?.days_overdue == 0
    wait(1h)
    expect loan_of(cat, id)?.days_overdue == 1
    expect amend_to(cat, key, due_today, terms_for("York", "2027-02-01")) fails e
      and e.message.contains("passed")
    amend_to(cat, key, due_today, terms_for("York", "9999-12-31"))
    expect loan_of(cat, id)?.days_overdue == 0
  })
}

fn wait_until(utc: Str) {
  wait((time.parse(utc) else panic("that isn't a time")) - Clock.now())
}

// What the book's screen, the list of loans and the register each say.
fn lateness(person: TestClient, book_id: Str) -> (Int?, Int, register.Status) {
  (
    loan_of(person, book_id)?.days_overdue,
    person.send(Server.register.all_loans())[0].days_overdue,
    person.send(Server.register.books())[0].status,
  )
}

test "a loan becomes overdue at midnight in the shop's time zone" {
  (zone, due, last_minute) = each(
    ("Asia/Tokyo", "2027-03-01", "2027-03-01T14:59:00Z"),
    ("Pacific/Honolulu", "2027-03-01", "2027-03-02T09:59:00Z"),
    ("America/New_York", "2027-03-14", "2027-03-15T03:59:00Z"),  // The clocks go forward that day.
  )

  play_in(zone, () => {
    cat = signed_in("admin")
    id = enter(cat)
    finish(cat, lend(cat, id, terms_for("York", due)))
    wait_until(last_minute)
    expect lateness(signed_in("admin"), id) == (0, 0, :out)
    wait(1m)
    expect lateness(signed_in("admin"), id) == (1, 1, :overdue)
  })
}

test "the shop's time zone decides which due dates have passed" {
  (zone, now, yesterday, today) = each(
    ("Asia/Tokyo", "2027-03-01T15:30:00Z", "2027-03-01", "2027-03-02"),
    ("Pacific/Honolulu", "2027-03-01T09:30:00Z", "2027-02-27", "2027-02-28"),
  )

  play_in(zone, () => {
    cat = signed_in("admin")
    id = enter(cat)
    wait_until(now)
    (too_early, earliest) = (terms_for("York", yesterday), terms_for("York", today))
    expect lend(cat, id, too_early) fails e and e.message == "That day has already passed."
    key = lend(cat, id, earliest)

    later = terms_for("York", "2027-04-01")
    amend_to(cat, key, earliest, later)
    expect amend_to(cat, key, later, too_early) fails e
      and e.message == "That day has already passed."
    amend_to(cat, key, later, earliest)
    expect loan_of(cat, id)?.terms == earliest
  })
}

test "only a cataloger records a sale, and only while the book is out" {
  play(() => {
    (cat, ann) = (signed_in("admin"), joined("ann"))
    key = lend(ann, enter(cat))
    selling = Server.loans.set_sold(key, true)
    expect cat.send(selling) fails e and e.message.contains("while the book is out")
    finish(ann, key)
    expect ann.send(selling) fails e and e.kind is :forbidden
    cat.send(selling)
    expect take_back(ann, key) fails e and e.message == "This book has been sold."
    expect begun(ann, key.0) fails e and e.message.contains("isn't back")
    expect lend(ann, key.0) fails e and e.message.contains("isn't back")
    cat.send(Server.loans.set_sold(key, false))
    _ = take_back(ann, key)
    expect cat.send(selling) fails e and e.message.contains("while the book is out")
  })
}

test "a book that two people send out at once goes to one place" {
  play(() => {
    (id, team, fairs) = (enter(signed_in("admin")), [joined("ann"), joined("bo")], ["York", "Bath"])
    replies = simulate(only: [], () => {
      tasks.map_index(2, i => team[i].post_call(Server.loans.send_out(id, terms_for(fairs[i]))))
    })

    winner = replies.find_where(reply => reply.status() == 200) else panic("both were refused")
    expect replies[1 - winner].contains("is already checking this book")
    expect loan_of(team[0], id)?.terms == terms_for(fairs[winner])
  })
}

test "a book that's sold and checked back in at once is only one of the two" {
  play(() => {
    (cat, ann) = (signed_in("admin"), joined("ann"))
    key = lend(cat, enter(cat, "Herbal", "A2"))
    finish(cat, key)
    replies = simulate(only: [], () => tasks.map_index(2, i => {
      if i == 0 { return cat.post_call(Server.loans.set_sold(key, true)) }
      ann.post_call(Server.loans.check_in(key))
    }))

    (selling, checking_in, stage) = (replies[0], replies[1], loan_of(cat, key.0)?.stage)
    if selling.status() == 200 {
      expect stage == :sold and checking_in.contains("This book has been sold.")
    } else {
      expect stage == :returning and checking_in.status() == 200
      expect selling.contains("while the book is out")
    }
  })
}

// ## Through the page

test "one assistant sends a book out, and another finds what happened to it" with test_tabs {
  play(() => {
    address = "/books/{enter(signed_in("admin"), "Herbal", "A8")}"
    ann = joined("ann").open_tab(address)
    ann.click("Send out")
    expect ann.value("Due back") == "2027-03-15"
    ann.type("Going to", "customer")
    ann.type("Which customer?", "Dr. Finch")
    ann.type("Due back", "2027-02-01")
    ann.click("Begin the outgoing check")
    expect ann.is_visible("That day has already passed.")
    ann.type("Due back", "2027-03-09")
    ann.click("Begin the outgoing check")
    for button in ["A1 stained", "Mark as examined", "Review and sign", "Sign as ann"] {
      ann.click(button)
    }

    expect ann.texts(css("h1")) == ["Check 1: Going to Dr. Finch"]

    bo = joined("bo").open_tab(address)
    expect bo.is_visible("Out with Dr. Finch") and bo.is_visible("Due back Mar 9, 2027")
    expect not bo.is_visible("Record a sale")
    for button in ["Check it back in", "A3 missing", "Mark as examined", "Review and sign"] {
      bo.click(button)
    }

    expect bo.texts(css(".changes td")) == ["A3", "Sound", "Missing", "Worse"]
    bo.click("Sign as bo")
    bo.click("1 leaf worse")
    expect bo.texts(css(".outcome")) == ["1 leaf worse. Newly endangered: A6."]
    expect bo.texts(css(".side small")).map(line => Text(line.cut(',').0))
      == ["Signed by ann", "Signed by bo"]
    expect bo.texts(css(".side a"))
      == ["Check 1: Going to Dr. Finch", "Check 2: Back from Dr. Finch"]
  })
}

test "an overdue loan is extended, and the book is then sold" with test_tabs {
  play(() => {
    cat = signed_in("admin")
    id = enter(cat)
    finish(cat, lend(cat, id))
    wait(96h)
    tab = cat.open_tab("/books/{id}")
    expect tab.is_visible("2 days overdue")
    tab.click("Change the date")
    tab.type("Due back", "2027-04-01")
    tab.click("Save")
    expect tab.is_visible("Due back Apr 1, 2027")
    tab.click("Record a sale")
    expect tab.is_visible("It was sold while it was at York.")
    expect not joined("ann").open_tab("/books/{id}").is_visible("Undo the sale")
    tab.click("Undo the sale")
    expect tab.is_visible("Out at York")
  })
}

test "someone who is beaten to a return is told who has it" with test_tabs {
  play(() => {
    ann = joined("ann")
    key = lend(ann, enter(signed_in("admin")))
    finish(ann, key)
    bo = joined("bo").open_tab("/books/{key.0}")
    bo.set_network(:late_request(2s))
    bo.click("Check it back in")
    _ = take_back(ann, key)
    expect becomes_true(10s, () => bo.is_visible("ann is already checking this book."))
  })
}

test "a borrower is corrected before the book leaves, even if its date has passed" with test_tabs {
  play(() => {
    ann = joined("ann")
    key = lend(ann, enter(signed_in("admin")))
    wait(96h)
    tab = ann.open_tab("/books/{key.0}")
    tab.click("Change the loan")
    tab.type("Which fair?", "Bath")
    tab.click("Save")
    expect tab.is_visible("Going to Bath · 0 of 2 gatherings examined")
  })
}

test "a loan's form closes for good when the loan ends, however it does" with test_tabs {
  play(() => {
    cat = signed_in("admin")
    (key, ending) = (lend(cat, enter(cat)), each("canceled", "returned", "sold"))
    if ending != "canceled" { finish(cat, key) }
    bo = joined("bo").open_tab("/books/{key.0}")
    bo.click(if ending == "canceled" { "Change the loan" } else { "Change the date" })
    expect bo.is_visible("Change this loan")

    match ending {
      "canceled" => discard_check(cat, key)
      "returned" => finish(cat, take_back(cat, key))
      else => cat.send(Server.loans.set_sold(key, true))
    }

    wait(15s)
    expect not bo.is_visible("Change this loan")
    if ending == "sold" {
      cat.send(Server.loans.set_sold(key, false))
    } else {
      _ = lend(cat, key.0)
    }

    wait(15s)
    expect bo.has_text(css(".whereabouts"), "York") and not bo.is_visible("Change this loan")
  })
}
