// The books in the register.
import fields
import server/backend { Now, ServerZone, User }
import ../share/collation { Collation }
import ./access
import ./checks { CheckView }
import ./loans { LoanView }
import ./state { Details, State }

pub data ListedBook { key id: Text, stock_number: Text, title: Text, author: Text, imprint: Text }

pub ListedBook is fields.Fields

export query list(user: User, db: State) -> List<ListedBook> {
  access.books(db, user).map(((id, book)) => ListedBook {
    id,
    stock_number: book.details.stock_number,
    title: book.details.title,
    author: book.details.author,
    imprint: book.details.imprint,
  })
}

// `checks` are in the order that they were made.
pub data BookView {
  id: Text,
  details: Details,
  gatherings: Collation,
  checks: List<CheckView>,
  loan: LoanView?,
}

export query one(user: User, now: Now, zone: ServerZone, db: State, id: Text) -> BookView {
  book = access.book(db, user, id)
  count = access.check_count(db, user, id)
  BookView {
    id,
    details: book.details,
    gatherings: book.gatherings,
    checks: List.filled_by(count, i => checks.shown(db, user, (id, i + 1))),
    loan: loans.current(db, user, id, zone.to_local(now).date),
  }
}
