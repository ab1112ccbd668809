// A few books to try the register with. Their collations and their histories are made up.
import calls
import time
import server/backend { Tx, User }
import ../share/collation { Leaf, LeafNumber, Signature }
import ../share/condition { Condition, Finding, Findings, Note }
import ../share/inspection { Inspection, Remarks }
import ./access
import ./catalog { Entry }
import ./checks
import ./state { Borrower, Check, CheckKey, Details, Loan, State }

export mutation load(user: User, edit db: State, edit tx: Tx) {
  access.require_cataloger(user)
  if db.books.size() > 0 {
    fail calls.invalid("The samples can only be loaded into an empty register.")
  }

  add_damaged_at_a_fair(edit db, edit tx, user)
  add_overdue(edit db, edit tx, user)
  add_unchecked(edit db, edit tx)
}

fn add_damaged_at_a_fair(edit db: State, edit tx: Tx, user: User) {
  details = Details {
    stock_number: "S-101",
    title: "The English Physitian Enlarged",
    author: "Nicholas Culpeper",
    imprint: "London: Peter Cole, 1653",
    description: "Octavo. Contemporary sheep, rebacked. Early receipts in ink on the endpapers.",
  }

  id = catalog.insert(edit db, edit tx, Entry { details, formula: "π2 A-R8 S4" })
  before: List<Mark> = [
    ("A", 1, :missing, "Blank"),
    ("F", 3, :stained, "Offset from a pressed plant"),
  ]
  damage: List<Mark> = [
    ("A", 8, :loose, "Came away at the fold"),
    ("K", 2, :missing, "Cleanly cut"),
  ]
  fair = Borrower { kind: :fair, name: "York Book Fair" }
  add_signed(
    edit db,
    user,
    (id, 1),
    tx.now - 24h * 30,
    before,
    "Sewing a little slack at the front.",
  )
  add_loan(edit db, (id, 1), fair, tx.now - 24h * 24)
  add_signed(edit db, user, (id, 2), tx.now - 24h * 24, before + damage, "Shown on the open table.")
}

fn add_overdue(edit db: State, edit tx: Tx, user: User) {
  details = Details {
    stock_number: "S-102",
    title: "The Temple",
    author: "George Herbert",
    imprint: "Cambridge: Buck and Daniel, 1634",
    description: "Duodecimo. Nineteenth-century brown morocco, edges gilt.",
  }

  id = catalog.insert(edit db, edit tx, Entry { details, formula: "¶4 A-H12 I2" })
  customer = Borrower { kind: :customer, name: "Dr. Imogen Finch" }
  add_signed(edit db, user, (id, 1), tx.now - 24h * 17, [("C", 4, :loose, "")], "")
  add_loan(edit db, (id, 1), customer, tx.now - 24h * 3)
}

fn add_unchecked(edit db: State, edit tx: Tx) {
  details = Details {
    stock_number: "S-103",
    title: "Sidereus Nuncius",
    author: "Galileo Galilei",
    imprint: "Venice: Tommaso Baglioni, 1610",
  }

  _ = catalog.insert(edit db, edit tx, Entry { details, formula: "A-C4 D6 E-G4" })
}

type Mark = (Signature, LeafNumber, Condition, Note)

fn add_signed(
  edit db: State,
  user: User,
  key: CheckKey,
  at: Moment,
  marks: [Mark],
  remarks: Remarks,
) {
  book = access.book(db, user, key.0)
  examined = book.gatherings.map(gathering => gathering.signature)
  inspection = Inspection { findings: findings_of(marks), examined, remarks }
  draft = Check { checker_id: user.id, begun_at: at, inspection }
  db.checks.insert(key, checks.signed(db, user, book, draft, at))
}

fn findings_of(marks: [Mark]) -> Findings {
  var findings = Findings {}
  for (signature, number, marked, note) in marks {
    findings.set(Leaf { signature, number }, Finding { condition: marked, note })
  }

  findings
}

fn add_loan(edit db: State, key: CheckKey, borrower: Borrower, due: Moment) {
  if db.loans.has((key.0, key.1 - 1)) { panic("a sample is lent only once") }
  db.loans.insert(key, Loan { borrower: access.kept_private(borrower), due: time.date(due) })
}
