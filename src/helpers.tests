// The steps that scenes share. A helper that only one file needs stays in that file.
//
// `Server.FILE.NAME(…)` makes the call that the page would. A client's `send` sends it and returns
// the result, or fails as it would on the page. `post_call` returns the whole reply.
import calls { Edit, Seen }
import test_tabs { BrowserTab, css }
import time
import server/scenarios {
  Checkpoint, TestClient, anonymous, as_user, becomes_true, checkpoint, last_as_reply,
}
import ../share/condition { Condition, Flaw, leaf_named }
import ../share/plates { kent_formula, kent_plates }
import ./access { Handle }
import ./account
import ./books
import ./catalog { Entry }
import ./checks { CheckView }
import ./loans { Terms }
import ./people
import ./reset
import ./roles { Role }
import ./state { Borrower, CheckKey, Details }

// ## People

// The settings in `play` add a cataloger, who is `signed_in("admin")`.
pub fn signed_in(name: Str) -> TestClient {
  signing_in = Server.account.sign_in("{name}@example.com", "a-password")
  as_user(name).with_login(anonymous().post_call(signing_in))
}

// Returns the code in their link.
pub fn send_invitation(sender: TestClient, name: Str, role: Role = :assistant) -> Text {
  since = checkpoint()
  sender.send(Server.people.invite(name, "{name.lower_ascii()}@example.com", role))
  mailed_code(name, since)
}

// Returns someone who has accepted the first cataloger's invitation, and their account's id.
pub fn invited(name: Str, role: Role = :assistant) -> (TestClient, Text) {
  admin = signed_in("admin")
  anonymous().send(Server.reset.set_password(send_invitation(admin, name, role), "a-password"))
  (signed_in(name), id_of(admin, name))
}

pub fn joined(name: Str) -> TestClient { invited(name).0 }

pub fn id_of(staff: TestClient, name: Str) -> Text {
  (everyone, email) = (staff.send(Server.people.list()), "{name.lower_ascii()}@example.com")
  copy (everyone.first_where(it => it.email == email) else panic("not listed")).id
}

// Returns the code in the newest mail to them, which starts with a link that ends in it.
pub fn mailed_code(name: Str, since: Checkpoint) -> Text {
  to_them: Text = "MAIL {name.lower_ascii()}@example.com"
  expect becomes_true(20s, () => not since.outgoing_calls(to_them).is_empty())
  line = copy last_as_reply(since.outgoing_calls(to_them)).body.lines()[0]
  Text(line.cut('#').1 else panic("that mail has no link"))
}

// ## Books

pub const only_captions = "This book has been checked, so only captions can be corrected. A plate can't be added, removed or moved."

pub const fixed_formula = "This book has been checked, so its gatherings can't be altered."

pub fn entry_for(title: state.Title, formula: Text = "A4 B8", plates: Text = "") -> Entry {
  Entry { details: Details { stock_number: "No. {title}", title }, formula, plates }
}

pub const kent_entry = entry_for("Kent", kent_formula, kent_plates)

// Enters a book, and returns its id.
pub fn enter(
  cataloger: TestClient,
  title: state.Title = "Herbal",
  formula: Text = "A4 B8",
  plates: Text = "",
) -> Text {
  cataloger.send(Server.catalog.add(entry_for(title, formula, plates)))
}

// Returns a cataloger, the assistant Ann, and the id of this book, which is the shop's only one.
pub fn open_shop(entry: Entry) -> (TestClient, TestClient, Text) {
  cat = signed_in("admin")
  id = cat.send(Server.catalog.add(entry))
  (cat, joined("ann"), id)
}

pub fn entry_of(cataloger: TestClient, id: Str) -> Entry {
  cataloger.send(Server.catalog.entry(id))
}

pub fn rewrite(cataloger: TestClient, id: Str, typed: Entry) -> Entry {
  cataloger.send(Server.catalog.update(id, Edit.of(entry_of(cataloger, id), typed)))
}

// Saves these lines under Plates, and returns that field as it then stands.
pub fn retype(cataloger: TestClient, id: Str, lines: Str) -> Text {
  _ = rewrite(cataloger, id, Entry { ..entry_of(cataloger, id), plates: lines })
  entry_of(cataloger, id).plates
}

// ## Checks

pub fn seen_by(person: TestClient, key: CheckKey) -> CheckView {
  person.send(Server.checks.one(key.0, key.1))
}

pub fn handle_of(person: TestClient, key: CheckKey) -> Handle {
  seen_by(person, key).revision.handle
}

pub fn begun(person: TestClient, book_id: Str) -> CheckKey {
  (book_id, person.send(Server.checks.begin(book_id)))
}

// Makes these marks, examines every gathering, and signs.
pub fn finish(person: TestClient, key: CheckKey, marks: [(Text, Condition)] = []) {
  handle = handle_of(person, key)
  for (name, marked) in marks {
    for flaw in Flaw.all {
      person.send(Server.checks.mark(handle, leaf_named(name), flaw, marked.has(flaw)))
    }
  }

  examine_all(person, key)
  person.send(Server.checks.sign(Seen.of(seen_by(person, key).revision)))
}

pub fn examine_all(person: TestClient, key: CheckKey) {
  handle = handle_of(person, key)
  for gathering in person.send(Server.books.one(key.0)).gatherings {
    person.send(Server.checks.set_examined(handle, gathering.signature, true))
  }
}

pub fn discard_check(person: TestClient, key: CheckKey) {
  discard_as_shown(person, seen_by(person, key))
}

// Discards it from a screen that may be out of date.
pub fn discard_as_shown(person: TestClient, shown: CheckView) {
  person.send(Server.checks.discard(Seen.of(shown.revision)))
}

// ## Loans

// A scene begins on the first of March.
pub fn terms_for(name: Str, due: Str = "2027-03-03") -> Terms {
  Terms { borrower: Borrower { name }, due: time.Date.parse(due) else panic("that isn't a date") }
}

// Begins an outgoing check, and returns its key.
pub fn lend(person: TestClient, book_id: Str, terms: Terms = terms_for("York")) -> CheckKey {
  (book_id, person.send(Server.loans.send_out(book_id, terms)))
}

pub fn take_back(person: TestClient, loan: CheckKey) -> CheckKey {
  (loan.0, person.send(Server.loans.check_in(loan)))
}

pub fn amend_to(person: TestClient, key: CheckKey, was: Terms, now: Terms) {
  _ = person.send(Server.loans.amend(key, Edit.of(was, now)))
}

// ## The page

pub fn sign_in_by_form(tab: BrowserTab, name: Str, password: Str) {
  tab.type("Email", "{name}@example.com")
  tab.type("Password", password)
  tab.click("Sign in")
}

// Opens a check's page, which is the bench for whoever has yet to sign it. Name a `browser` for
// another device.
pub fn open_check(person: TestClient, key: CheckKey, browser: Str = "") -> BrowserTab {
  person.open_tab("/books/{key.0}/checks/{key.1}", browser: browser)
}

// Ann has the bench open on a new book's first check. If it `went_out_with` some marks, or with
// none, it's on the return from York instead.
pub fn at_bench(
  formula: Str = "A4 B8",
  plates: Str = "",
  went_out_with: List<(Text, Condition)>? = none,
) -> (TestClient, BrowserTab, CheckKey) {
  (_, ann, id) = open_shop(entry_for("Herbal", formula, plates))
  key = match went_out_with {
    none => begun(ann, id)
    some(marks) => {
      loan = lend(ann, id)
      finish(ann, loan, marks)
      take_back(ann, loan)
    }
  }

  tab = open_check(ann, key)
  (ann, tab, key)
}

// Examines every gathering, and opens the review that comes before signing.
pub fn open_review(checker: TestClient, key: CheckKey) -> BrowserTab {
  examine_all(checker, key)
  tab = open_check(checker, key)
  tab.click("Review and sign")
  tab
}

// The leaves of the usual book, A⁴ B⁸, that are drawn with this class.
pub fn drawn(tab: BrowserTab, selector: Str) -> Text {
  names = ["A1", "A2", "A3", "A4", "B1", "B2", "B3", "B4", "B5", "B6", "B7", "B8"]
  names.filter(name => tab.count(css("{selector}[data-leaf={name}]")) > 0).join(" ")
}

// The missing, loose, stained and endangered leaves, each after their count.
pub fn totals(tab: BrowserTab) -> Text { tab.texts(css(".totals dd")).join("|") }
