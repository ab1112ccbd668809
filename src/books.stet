// One book, with everything that its screens show.
import server/backend { Now, ServerZone, User }
import ../share/collation { Collation }
import ./access
import ./checks { CheckView }
import ./loans { LoanView }
import ./state { Details, State }

// `checks` are in the order that they were made.
pub data BookView {
  id: Text,
  details: Details,
  gatherings: Collation,
  checks: List<CheckView>,
  loan: LoanView?,
}

export query one(user: User, now: Now, zone: ServerZone, db: State, id: Text) -> BookView {
  book = access.book(db, user, id)
  count = access.check_count(db, user, id)
  BookView {
    id,
    details: book.details,
    gatherings: book.gatherings,
    checks: List.filled_by(count, i => checks.shown(db, user, (id, i + 1))),
    loan: loans.current(db, user, id, zone.to_local(now).date),
  }
}
