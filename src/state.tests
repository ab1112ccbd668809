// These tests break each rule in `State.rules` on purpose. The mutations never do, so nothing else
// would notice if a rule were weakened or removed.
import ../share/condition { Finding }
import ../share/formula
import ../share/plates

fn book(size: collation.LeafCount = 4, title: Title = "Herbal") -> Book {
  Book {
    details: Details { stock_number: title, title },
    gatherings: [collation.Gathering { signature: "A", size }],
  }
}

fn shop() -> State {
  var current = State {}
  current.books.insert("herbal", book())
  for id in ["ann", "cat"] { current.names.insert(id, id) }
  current
}

// Returns the rule that this edit would break. Cat is a cataloger, and anyone else an assistant.
fn broken_by(user_id: Str, before: State, make_edit: fn(edit State)) -> Text? {
  role = if user_id == "cat" { Role.cataloger } else { Role.assistant }
  var after = copy before, tx = saved_state.fake_tx(user_id, Moment.epoch(), role.rank())
  make_edit(edit after)
  saved_state.run_rules(before, after, edit tx)
  tx.broken_rule.map(rule => "{rule.text()}")
}

test "only a cataloger can change a name" {
  var named = shop()
  named.names.put("ann", "Ann")
  expect broken_by("cat", named, db => db.names.put("ann", "Bo")) is none
  expect broken_by("bo", named, db => db.names.put("bo", "Bo")) is none
  expect broken_by("ann", named, db => db.names.put(each("ann", "bo"), "Bo"))
    == "only a cataloger can change a name"
  expect broken_by("ann", named, db => db.names.remove("ann"))
    == "only a cataloger can change a name"
}

test "no account is given a name that another has" {
  twin: UserName = each("ann", " ANN ")
  expect broken_by("cat", shop(), db => db.names.put("ann", twin)) is none
  expect broken_by("cat", shop(), db => db.names.put(each("cat", "new"), twin))
    == "no account is given a name that another has"
}

test "accounts that already share a name can still be saved" {
  var twins = shop()
  twins.names.insert("twin", "ann")
  expect broken_by("cat", twins, db => db.names.put(each("twin", "cat"), "Bo")) is none
  expect broken_by("cat", twins, db => db.names.put("twin", "ANN")) is none
}

test "an open invitation's sender is still a cataloger" {
  expect broken_by("cat", shop(), db => db.inviters.put("bo", "nobody"))
    == "an open invitation's sender is still a cataloger"

  (role, disabled) = (each(Role.all), each(false, true))
  sender = members.Member { id: "cat", name: "cat@example.com", role: role.rank(), disabled }
  expect account_rules.is_active_cataloger(sender) == (role == :cataloger and not disabled)
}

test "only a cataloger can enter, edit or remove a book" {
  rule = "only a cataloger can enter, edit or remove a book"
  expect broken_by("cat", shop(), db => db.books.put("herbal", book(8))) is none
  expect broken_by("ann", shop(), db => db.books.put("herbal", book(8))) == rule
  expect broken_by("ann", shop(), db => db.books.put("atlas", book(title: "Atlas"))) == rule
  expect broken_by("ann", shop(), db => db.books.remove("herbal")) == rule
}

test "no two books have the same stock number" {
  var two_books = shop()
  two_books.books.insert("atlas", book(title: "Atlas"))
  twin = book(title: each("Herbal", " HERBAL "))
  expect broken_by("cat", two_books, db => db.books.put("herbal", twin)) is none
  expect broken_by("cat", two_books, db => db.books.put(each("atlas", "new"), twin))
    == "no two books have the same stock number"
}

fn draft_by(checker_id: Str) -> Check {
  Check { checker_id, begun_at: Moment.epoch(), inspection: Inspection {}, corrections_at_start: 0 }
}

fn signed_by(checker_id: Str) -> Check {
  sign_off = SignOff {
    name: checker_id,
    at: Moment.epoch(),
    title: "Herbal",
    stock_number: "Herbal",
  }

  Check { ..draft_by(checker_id), inspection: Inspection { examined: ["A"] }, sign_off }
}

fn shop_with(first_check: Check) -> State {
  var current = shop()
  current.checks.insert(("herbal", 1), first_check)
  current
}

test "a checked book keeps its gatherings" {
  (rule, checked) =
    ("a checked book keeps its gatherings", shop_with(each(draft_by("ann"), signed_by("ann"))))
  expect broken_by("cat", checked, db => db.books.put("herbal", book(title: "Herball"))) is none
  expect broken_by("cat", checked, db => db.books.put("herbal", book(8))) == rule
  expect broken_by("cat", checked, db => db.books.remove("herbal")) == rule
}

test "a checked book keeps its plates and the changes in its formula" {
  var before = shop_with(each(draft_by("ann"), signed_by("ann"))), illustrated = book()
  illustrated.gatherings = plates.bind("after A2: Map", formula.parse("A4(±A1)"))
  before.books.put("herbal", illustrated)
  (typed_formula, typed_plates) = each(
    ("A4", "after A2: Map"),
    ("A4(±A1, A3+1)", "after A2: Map"),
    ("A4(±A1) B2", "after A2: Map"),
    ("A4(±A1)", "after A3: Map"),
    ("A4(±A1)", "after A2: Map\nafter A2: Map"),
    ("A4(±A1)", "before A2: Map"),
    ("A4(±A1)", ""),
  )

  altered = Book { ..book(), gatherings: plates.bind(typed_plates, formula.parse(typed_formula)) }
  expect broken_by("cat", before, db => db.books.put("herbal", altered))
    == "a checked book keeps its gatherings"
}

fn with_map(caption: Str, corrections: Int) -> Book {
  gatherings = plates.bind("after A2: {caption}", formula.parse("A4"))
  Book { ..book(), gatherings, corrections }
}

// The book has a plate, whose caption has been corrected once and is still wrong.
fn miscaptioned(first_check: Check) -> State {
  var current = shop_with(first_check)
  current.books.put("herbal", with_map("Mpa", 1))
  current
}

fn supersede(edit db: State, caption: Str) {
  db.superseded.put(("herbal", 1), Superseded { gatherings: with_map(caption, 1).gatherings })
}

fn correct(edit db: State, corrected: Book) {
  supersede(edit db, "Mpa")
  db.books.put("herbal", corrected)
}

test "only a cataloger corrects a checked book's caption, and its plate keeps its number" {
  before = miscaptioned(each(draft_by("ann"), signed_by("ann")))
  var corrected = with_map("Map", 2)
  expect broken_by("cat", before, db => correct(edit db, corrected)) is none
  expect broken_by("ann", before, db => correct(edit db, corrected))
    == "only a cataloger can enter, edit or remove a book"

  corrected.gatherings[0].plates[0].number = 2
  expect broken_by("cat", before, db => correct(edit db, corrected))
    == "a checked book keeps its gatherings"
}

test "a correction leaves the signed captions on record" {
  rule = "a correction leaves the signed captions on record"
  (begun, signed) = (miscaptioned(draft_by("ann")), miscaptioned(signed_by("ann")))
  (corrected, uncounted) = (with_map("Map", 2), with_map("Map", each(0, 1)))
  expect broken_by("cat", begun, db => db.books.put("herbal", corrected)) is none
  expect broken_by("cat", signed, db => db.books.put("herbal", corrected)) == rule
  expect broken_by("cat", each(begun, signed), db => correct(edit db, uncounted)) == rule

  broken = broken_by("cat", signed, db => {
    supersede(edit db, "Map")
    db.books.put("herbal", corrected)
  })

  expect broken == rule
}

test "superseded captions stay as they were" {
  rule = "superseded captions stay as they were"
  var before = miscaptioned(signed_by("ann"))
  expect broken_by("cat", before, db => supersede(edit db, "Chart")) == rule
  misfiled = Superseded { gatherings: with_map("Mpa", 1).gatherings }
  expect broken_by("cat", before, db => db.superseded.put(("herbal", 2), misfiled)) == rule

  correct(edit before, with_map("Map", 2))
  expect broken_by("cat", before, db => supersede(edit db, "Chart")) == rule
  expect broken_by("cat", before, db => db.superseded.remove(("herbal", 1))) == rule
}

test "a signed check never changes" {
  (rule, checked) = ("a signed check never changes", shop_with(signed_by("ann")))
  user_id = each("ann", "cat", "")
  expect broken_by(user_id, checked, db => db.checks.put(("herbal", 1), draft_by("ann"))) == rule
  expect broken_by(user_id, checked, db => db.checks.remove(("herbal", 1))) == rule
}

test "a check is the work of whoever began it" {
  (rule, begun) = ("a check is the work of whoever began it", shop_with(draft_by("ann")))
  signed = signed_by(each("ann", "cat"))
  expect broken_by("cat", begun, db => db.checks.put(("herbal", 1), signed)) == rule
  expect broken_by("bo", shop(), db => db.checks.put(("herbal", 1), signed)) == rule
  expect broken_by("bo", begun, db => db.checks.remove(("herbal", 1))) == rule
  expect broken_by(each("ann", "cat"), begun, db => db.checks.remove(("herbal", 1))) is none
}

test "a check only begins once the last one is signed" {
  rule = "a check only begins once the last one is signed"
  (begun, signed) = (shop_with(draft_by("ann")), shop_with(signed_by("ann")))
  expect broken_by("bo", signed, db => db.checks.put(("herbal", 2), draft_by("bo"))) is none
  expect broken_by("bo", begun, db => db.checks.put(("herbal", 2), draft_by("bo"))) == rule
  expect broken_by("bo", signed, db => db.checks.put(("herbal", each(0, 3)), draft_by("bo")))
    == rule
}

// Returns the rule that Ann would break by saving this over her unsigned check.
fn broken_by_saving(draft: Check, saved: Check) -> Text? {
  broken_by("ann", shop_with(draft), db => db.checks.put(("herbal", 1), saved))
}

fn unsigned(signed: Check) -> Check { Check { ..signed, sign_off: none } }

const first_leaf = Leaf { signature: "A", number: 1 }

test "a new check starts from the last one's findings" {
  rule = "a new check starts from the last one's findings"
  var last = signed_by("ann"), next = draft_by("bo")
  last.inspection.findings.set(first_leaf, Finding { condition: :stained, note: "Wax" })
  last.inspection.remarks = "Rubbed"
  next.inspection.findings = last.inspection.findings
  expect broken_by("bo", shop_with(last), db => db.checks.put(("herbal", 2), next)) is none
  expect broken_by("bo", shop(), db => db.checks.put(("herbal", 1), next)) == rule

  match each(0..4) {
    0 => next.inspection.findings.set_condition(first_leaf, :sound)
    1 => next.inspection.findings.set(first_leaf, Finding { condition: :stained })
    2 => next.inspection.examined = last.inspection.examined
    else => next.inspection.remarks = last.inspection.remarks
  }

  expect broken_by("bo", shop_with(last), db => db.checks.put(("herbal", 2), next)) == rule
}

test "a check begins and is signed with no hidden marks" {
  rule = "a check begins and is signed with no hidden marks"
  var begun = draft_by("ann"), signed = signed_by("ann")
  begun.hidden.by_leaf[first_leaf] = :loose
  signed.hidden = begun.hidden
  expect broken_by_saving(draft_by("ann"), begun) is none
  expect broken_by("ann", shop(), db => db.checks.put(("herbal", 1), begun)) == rule
  expect broken_by_saving(unsigned(signed), signed) == rule
}

test "an edited check gets a new revision" {
  (rule, draft) = ("an edited check gets a new revision", Check { ..draft_by("ann"), edits: 5 })
  var edited = copy draft
  match each(0..4) {
    0 => edited.inspection.findings.set_condition(first_leaf, :loose)
    1 => edited.inspection.findings.set(first_leaf, Finding { note: "Torn" })
    2 => edited.inspection.set_examined("A", true)
    else => edited.inspection.remarks = "Rubbed"
  }

  expect broken_by_saving(draft, Check { ..edited, edits: 6 }) is none
  expect broken_by_saving(draft, edited) == rule
  expect broken_by_saving(draft, Check { ..draft, edits: 4 }) == rule
  expect broken_by_saving(draft, Check { ..edited, edits: 6, id: "another" }) == rule
}

test "a check keeps the count of corrections that it began with" {
  (rule, draft) = ("a check keeps the count of corrections that it began with", draft_by("ann"))
  misdated = Check { ..draft, corrections_at_start: each(none, some(1)) }
  expect broken_by("ann", shop(), db => db.checks.put(("herbal", 1), draft)) is none
  expect broken_by("ann", shop(), db => db.checks.put(("herbal", 1), misdated)) == rule
  expect broken_by_saving(misdated, misdated) is none
  expect broken_by_saving(draft, misdated) == rule
}

test "a check is signed as it stood" {
  (rule, signed) = ("a check is signed as it stood", signed_by("ann"))
  var touched_up = Check { ..signed, edits: 1 }
  touched_up.inspection.findings.set_condition(first_leaf, :loose)
  expect broken_by_saving(unsigned(signed), signed) is none
  expect broken_by_saving(unsigned(signed), touched_up) == rule
  expect broken_by("ann", shop(), db => db.checks.put(("herbal", 1), signed)) == rule
}

test "no book arrives with a check that's signed or filled in, even in an empty register" {
  var register = shop()
  if each(true, false) { register.books.remove("herbal") }
  (arriving, rule) = each(
    (signed_by("cat"), "a check is signed as it stood"),
    (unsigned(signed_by("cat")), "a new check starts from the last one's findings"),
  )

  broken = broken_by("cat", register, db => {
    db.books.remove("herbal")
    db.books.put("sample", book())
    db.checks.put(("sample", 1), arriving)
  })

  expect broken == rule
}

test "a sign-off names the checker and the book" {
  var forged = signed_by("ann")
  if edit forged.sign_off is some(sign_off) {
    match each(0..4) {
      0 => sign_off.name = "cat"
      1 => sign_off.title = "Atlas"
      2 => sign_off.corrections = 1
      else => sign_off.stock_number = "Atlas"
    }
  }

  expect broken_by_saving(unsigned(forged), forged) == "a sign-off names the checker and the book"
}

test "a signed check covers every gathering" {
  hasty = Check { ..signed_by("ann"), inspection: Inspection { examined: ["B"] } }
  expect broken_by_saving(unsigned(hasty), hasty) == "a signed check covers every gathering"
}

test "a check only marks leaves that the book has" {
  var stray = draft_by("ann")
  leaf = each(
    Leaf { signature: "A", number: 5 },
    Leaf { signature: "B", number: 1 },
    Leaf { ..first_leaf, addition: :insert(1) },
    Leaf { ..first_leaf, addition: :plate(:after, 1) },
  )

  stray.inspection.findings.set_condition(leaf, :loose)
  expect broken_by("ann", shop(), db => db.checks.put(("herbal", 1), stray))
    == "a check only marks leaves that the book has"
}

fn loan_to(name: UserName, is_sold: Bool = false) -> Loan {
  Loan { borrower: Private("shop", Borrower { name }), due: time.date(Moment.epoch()), is_sold }
}

fn lending(outgoing: Check) -> State {
  var current = shop_with(outgoing)
  current.loans.insert(("herbal", 1), loan_to("York"))
  current
}

test "a signed check keeps its borrower" {
  rule = "a signed check keeps its borrower"
  key: CheckKey = ("herbal", 1)
  (leaving, out) = (lending(draft_by("ann")), lending(signed_by("ann")))
  expect broken_by("ann", leaving, db => db.loans.put(key, loan_to("Bath"))) is none
  expect broken_by("cat", out, db => db.loans.put(key, loan_to("Bath"))) == rule
  expect broken_by("cat", out, db => db.loans.remove(key)) == rule
  expect broken_by("cat", shop_with(signed_by("ann")), db => db.loans.put(key, loan_to("Bath")))
    == rule
}

test "a book is checked back in before it's lent again" {
  broken = broken_by("ann", lending(signed_by("ann")), db => {
    db.checks.put(("herbal", 2), draft_by("ann"))
    db.loans.put(("herbal", 2), loan_to("Bath"))
  })

  expect broken == "a book is checked back in before it's lent again"
}

test "every loan has an outgoing check" {
  rule = "every loan has an outgoing check"
  expect broken_by("ann", shop(), db => db.loans.put(("herbal", 1), loan_to("York"))) == rule
  expect broken_by("ann", lending(draft_by("ann")), db => db.checks.remove(("herbal", 1))) == rule
}

test "only a cataloger records or undoes a sale" {
  (out, sold) = (lending(signed_by("ann")), loan_to("York", is_sold: true))
  expect broken_by("cat", out, db => db.loans.put(("herbal", 1), sold)) is none
  expect broken_by("ann", out, db => db.loans.put(("herbal", 1), sold))
    == "only a cataloger records or undoes a sale"
}

// The book has been to York, and this is its return check.
fn returning(return_check: Check) -> State {
  var current = lending(signed_by("ann"))
  current.checks.insert(("herbal", 2), return_check)
  current
}

test "a book is only sold while it's out" {
  in_shop = match each(0..3) {
    0 => lending(draft_by("ann"))
    1 => returning(draft_by("ann"))
    else => returning(signed_by("ann"))
  }

  expect broken_by(
    "cat",
    in_shop,
    db => db.loans.put(("herbal", 1), loan_to("York", is_sold: true)),
  ) == "a book is only sold while it's out"
}

test "a sold book isn't checked again" {
  var away = lending(signed_by("ann"))
  expect broken_by("cat", away, db => db.checks.put(("herbal", 2), draft_by("cat"))) is none
  away.loans.put(("herbal", 1), loan_to("York", is_sold: true))
  expect broken_by("cat", away, db => db.checks.put(("herbal", 2), draft_by("cat")))
    == "a sold book isn't checked again"
}

test "a loan never changes once the book is back" {
  extended = Loan { ..loan_to("York"), due: time.date(Moment.epoch() + 24h) }
  (nearly_back, back) = (returning(draft_by("ann")), returning(signed_by("ann")))
  expect broken_by("bo", nearly_back, db => db.loans.put(("herbal", 1), extended)) is none
  expect broken_by("cat", back, db => db.loans.put(("herbal", 1), extended))
    == "a loan never changes once the book is back"
}
