// Sending a book to a fair or a customer, and checking it back in.
import calls { Edit }
import time
import server/backend { ServerZone, Tx, User }
import ./access
import ./checks
import ./state { Borrower, CheckKey, Loan, State }

pub data Terms { borrower: Borrower, due: time.Date }

// A loan is `leaving` and `returning` while its two checks are under way.
pub type Stage = leaving | out | returning | returned | sold

pub data LoanView { check_key: CheckKey, terms: Terms, stage: Stage, days_overdue: Int }

// A loan has the key of its outgoing check, and the book's next check is its return.
pub fn return_key(loan: CheckKey) -> CheckKey { (loan.0, loan.1 + 1) }

fn stage_of(db: State, user: User, key: CheckKey) -> Stage {
  loan = access.loan(db, user, key)
  if not access.check(db, user, key, :read).is_signed() { return :leaving }
  match access.find_check(db, user, return_key(key)) {
    none => if loan.is_sold { :sold } else { :out }
    some(return_check) => if return_check.is_signed() { :returned } else { :returning }
  }
}

fn terms_of(user: User, loan: Loan) -> Terms {
  Terms { borrower: access.borrower(user, loan), due: loan.due }
}

pub fn shown(db: State, user: User, key: CheckKey, today: time.Date) -> LoanView {
  claim if succeeds {
    (result.days_overdue > 0) == (result.stage == :out and result.terms.due < today)
  }

  (terms, stage) = (terms_of(user, access.loan(db, user, key)), stage_of(db, user, key))
  days_late = max(0, Int(today.day_number()) - terms.due.day_number())
  LoanView { check_key: key, terms, stage, days_overdue: if stage == :out { days_late } else { 0 } }
}

// The loan from which a book hasn't come back, if there is one.
pub fn current(db: State, user: User, book_id: Str, today: time.Date) -> LoanView? {
  latest = shown(db, user, try access.loans_of(db, user, book_id).last(), today)
  if latest.stage == :returned { none } else { latest }
}

// Begins the outgoing check, and returns its number.
export mutation send_out(
  user: User,
  zone: ServerZone,
  edit db: State,
  edit tx: Tx,
  book_id: Text,
  terms: Terms,
) -> Int {
  claim if succeeds {
    is_due_on_or_after(db, (book_id, result), zone.to_local((old tx).now).date)
  }

  checks.require_in_shop(db, user, book_id)
  require_not_past(terms.due, zone.to_local(tx.now).date)
  number = checks.add_next(edit db, edit tx, user, book_id)
  db.loans.insert((book_id, number), Loan {
    borrower: access.kept_private(terms.borrower),
    due: terms.due,
  })

  number
}

// Begins the return check, and returns its number.
export mutation check_in(user: User, edit db: State, edit tx: Tx, key: CheckKey) -> Int {
  require_open(stage_of(db, user, key))
  checks.add_next(edit db, edit tx, user, key.0)
}

export mutation amend(
  user: User,
  zone: ServerZone,
  edit db: State,
  edit tx: Tx,
  key: CheckKey,
  typed: Edit<Terms>,
) -> Terms {
  claim db.loans.row(key)?.due == (old db).loans.row(key)?.due
    or is_due_on_or_after(db, key, zone.to_local(tx.now).date)

  var loan = access.loan(db, user, key)
  (saved, stage) = (terms_of(user, loan), stage_of(db, user, key))
  require_open(stage)
  terms = typed.over(saved)
  if terms.due != saved.due { require_not_past(terms.due, zone.to_local(tx.now).date) }
  if terms.borrower != saved.borrower {
    if stage != :leaving {
      fail calls.invalid("The book has gone out, so its borrower can't be changed.")
    }

    loan.borrower = access.kept_private(terms.borrower)
  }

  loan.due = terms.due
  db.loans.put(key, loan)
  terms
}

export mutation set_sold(user: User, edit db: State, key: CheckKey, is_sold: Bool) {
  var loan = access.loan_to_sell(db, user, key)
  if stage_of(db, user, key) is :leaving | :returning | :returned {
    fail calls.invalid("A sale can only be recorded while the book is out.")
  }

  loan.is_sold = is_sold
  db.loans.put(key, loan)
}

fn require_open(stage: Stage) {
  if stage == :returned {
    fail calls.invalid("This book has already been checked back in.")
  }

  if stage == :sold { fail calls.invalid("This book has been sold.") }
}

spec fn is_due_on_or_after(db: State, key: CheckKey, today: time.Date) -> Bool {
  db.loans.row(key) is some(loan) and today <= loan.due
}

fn require_not_past(due: time.Date, today: time.Date) {
  if due < today {
    fail calls.invalid("That day has already passed.", field: "due")
  }
}
