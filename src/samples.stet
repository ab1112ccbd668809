// Loads the sample books.
import calls
import time
import unicode
import server/backend { Tx, User }
import ../share/inspection { Inspection }
import ./access
import ./checks
import ./sample_books { Sample }
import ./state { Book, Check, Loan, State }

export mutation load(user: User, edit db: State, edit tx: Tx) {
  access.require_cataloger(user)
  if db.books.size() > 0 {
    fail calls.invalid("The samples can only be loaded into an empty register.")
  }

  add(edit db, edit tx, user, sample_books.damaged_at_a_fair)
  add(edit db, edit tx, user, sample_books.overdue)
  add(edit db, edit tx, user, sample_books.unchecked)
}

fn add(edit db: State, edit tx: Tx, user: User, sample: Sample) {
  // No stock number gains a second book.
  claim every number: Text {
    db.books.rows_with(it => it.stock_number, number).size()
      <= max(1, (old db.books).rows_with(it => it.stock_number, number).size())
  }

  stock_number = unicode.name_key(sample.book.details.stock_number)
  if db.books.count_by(it => it.stock_number, stock_number) > 0 {
    panic("two samples have the same stock number")
  }

  id = tx.new_id()
  db.books.insert(id, sample.book)

  trip = sample.trip else return
  loan = Loan { borrower: access.kept_private(trip.borrower), due: time.date(tx.now - trip.due) }
  db.loans.insert((id, 1), loan)
  db.checks.insert((id, 1), finished(db, user, sample.book, trip.outgoing, tx.now - trip.left))

  returned = trip.returned else return
  db.checks.insert((id, 2), finished(db, user, sample.book, returned, tx.now - trip.due))
}

fn finished(db: State, user: User, book: Book, found: Inspection, at: Moment) -> Check {
  examined = book.gatherings.map(gathering => gathering.signature)
  draft = Check { checker_id: user.id, begun_at: at, inspection: Inspection { ..found, examined } }
  checks.signed(db, user, book, draft, at)
}
