// The lists of all the books and all the loans.
import fields
import time
import server/backend { Now, ServerZone, User }
import ../share/collation
import ../share/comparison { Outcome }
import ./access
import ./checks { CheckSummary }
import ./loans { LoanView, Stage, Terms }
import ./state { Book, Check, CheckKey, State }

pub type Status = not_checked | on_the_shelf | being_checked | out | overdue | sold

pub data Tally { missing: Int, loose: Int, stained: Int, endangered: Int }

pub data ListedBook {
  key id: Text,
  stock_number: Text,
  title: Text,
  author: Text,
  imprint: Text,
  leaves: Int,
  status: Status,
  holder: Text,    // Whoever is checking it or has borrowed it.
  tally: Tally?,   // As of its last signed check.
  my_check: Int?,  // The number of a check that this user has yet to finish.
}

pub ListedBook is fields.Fields

export query books(user: User, now: Now, zone: ServerZone, db: State) -> List<ListedBook> {
  today = zone.to_local(now).date
  access.books(db, user).map(((id, book)) => listed_book(db, user, id, book, today))
}

fn listed_book(db: State, user: User, id: Str, book: Book, today: time.Date) -> ListedBook {
  count = access.check_count(db, user, id)
  last = if count > 0 { some(checks.summary(db, user, (id, count))) } else { none }
  last_signed = if last?.sign_off is none { count - 1 } else { count }
  (status, holder) = whereabouts(last, loans.current(db, user, id, today))
  ListedBook {
    id,
    stock_number: book.details.stock_number,
    title: book.details.title,
    author: book.details.author,
    imprint: book.details.imprint,
    leaves: collation.leaf_count(book.gatherings),
    status,
    holder,
    tally: if last_signed > 0 {
      tally_of(book, access.check(db, user, (id, last_signed), :read))
    } else {
      none
    },
    my_check: if last?.may_mark == true { count } else { none },
  }
}

fn whereabouts(last: CheckSummary?, current: LoanView?) -> (Status, Text) {
  latest = last else return (:not_checked, "")
  if latest.sign_off is none { return (:being_checked, latest.checker) }
  loan = current else return (:on_the_shelf, "")
  status: Status = if loan.stage == :sold {
    :sold
  } else if loan.days_overdue > 0 {
    :overdue
  } else {
    :out
  }

  (status, loan.terms.borrower.name)
}

fn tally_of(book: Book, signed: Check) -> Tally {
  findings = signed.inspection.findings
  Tally {
    missing: findings.with_flaw(book.gatherings, :missing).size,
    loose: findings.with_flaw(book.gatherings, :loose).size,
    stained: findings.with_flaw(book.gatherings, :stained).size,
    endangered: findings.endangered(book.gatherings).size,
  }
}

// Damage to a binding is only in the remarks, so those mustn't go unnoticed.
pub data Return { outcome: Outcome, has_remarks: Bool }

// `number` is that of the outgoing check.
pub data ListedLoan {
  book_id: Text,
  number: Int,
  title: Text,
  stock_number: Text,
  terms: Terms,
  stage: Stage,
  days_overdue: Int,
  on_return: Return?,
}

pub ListedLoan is fields.Fields

// Open loans come first, starting with the most urgent. The rest follow, starting with the latest.
export query all_loans(user: User, now: Now, zone: ServerZone, db: State) -> List<ListedLoan> {
  today = zone.to_local(now).date
  var listed = List<ListedLoan>()
  for (id, book) in access.books(db, user) {
    for key in access.loans_of(db, user, id) {
      listed.push(listed_loan(db, user, key, book, today))
    }
  }

  listed.sorted_by(loan => {
    day = Int(loan.terms.due.day_number())
    if loan.stage is :returned | :sold { (true, -day) } else { (false, day) }
  })
}

fn listed_loan(db: State, user: User, key: CheckKey, book: Book, today: time.Date) -> ListedLoan {
  loan = loans.shown(db, user, key, today)
  ListedLoan {
    book_id: key.0,
    number: key.1,
    title: book.details.title,
    stock_number: book.details.stock_number,
    terms: loan.terms,
    stage: loan.stage,
    days_overdue: loan.days_overdue,
    on_return: if loan.stage == :returned { return_of(db, user, key, book) } else { none },
  }
}

fn return_of(db: State, user: User, key: CheckKey, book: Book) -> Return {
  before = access.check(db, user, key, :read).inspection
  after = access.check(db, user, loans.return_key(key), :read).inspection
  changes = comparison.changes(book.gatherings, before.findings, after.findings)
  Return { outcome: Outcome.of(changes), has_remarks: not after.remarks.is_blank() }
}
