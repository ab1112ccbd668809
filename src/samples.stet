// Loads the sample books.
import calls
import unicode
import server/backend { Tx, User }
import ./access
import ./sample_books
import ./state { Book, State }

export mutation load(user: User, edit db: State, edit tx: Tx) {
  access.require_cataloger(user)
  if db.books.size() > 0 {
    fail calls.invalid("The samples can only be loaded into an empty register.")
  }

  add(edit db, edit tx, sample_books.culpeper)
  add(edit db, edit tx, sample_books.herbert)
  add(edit db, edit tx, sample_books.galileo)
}

fn add(edit db: State, edit tx: Tx, sample: Book) {
  // No stock number gains a second book.
  claim every number: Text {
    db.books.rows_with(it => it.stock_number, number).size()
      <= max(1, (old db.books).rows_with(it => it.stock_number, number).size())
  }

  stock_number = unicode.name_key(sample.details.stock_number)
  if db.books.count_by(it => it.stock_number, stock_number) > 0 {
    panic("two samples have the same stock number")
  }

  db.books.insert(tx.new_id(), sample)
}
