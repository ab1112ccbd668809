// Who may do what. Queries and mutations get their rows from these functions, and don't test the
// user themselves.
import calls
import server/backend { User }
import server/private_rows { Private }
import ../share/collation { Collation }
import ./roles
import ./state { Book, Borrower, Check, CheckKey, Loan, State }

// Everyone in the shop sees every book. Only the server can make a User, so a visitor can't.
pub fn books(db: State, _user: User) -> List<(Text, Book)> { db.books.all().to_list() }

pub fn book(db: State, _user: User, id: Str) -> Book {
  db.books.get(id) else fail calls.not_found("That book isn't in the register.")
}

pub fn require_cataloger(user: User) {
  if not roles.is_cataloger(user.role) {
    fail calls.forbidden("Only a cataloger can enter, edit or remove a book.")
  }
}

pub fn book_to_edit(db: State, user: User, id: Str) -> Book {
  require_cataloger(user)
  book(db, user, id)
}

// The book's gatherings when it had had this many corrections, if there has been another since.
pub fn superseded(db: State, _user: User, book_id: Str, corrections: Int) -> Collation? {
  db.superseded.get((book_id, corrections))?.gatherings
}

// This is also the number of the book's last check.
pub fn check_count(db: State, user: User, book_id: Str) -> Int {
  _ = book(db, user, book_id)
  db.checks.count_under(book_id)
}

// Whoever may mark a check may also sign it.
pub type CheckAction = read | mark | discard

const no_such_check = "That check isn't there. It may have been discarded."

pub fn find_check(db: State, _user: User, key: CheckKey) -> Check? { db.checks.get(key) }

pub fn check(db: State, user: User, key: CheckKey, action: CheckAction) -> Check {
  saved = find_check(db, user, key) else fail calls.not_found(no_such_check)
  if refusal(user, saved, action) is some(reason) { fail calls.forbidden(reason) }
  saved
}

// How a screen names a check that it wants to change. A discarded check's key is used again, so it
// takes `check_id` to tell the two apart.
pub data Handle { check_key: CheckKey, check_id: Text }

pub fn check_to_mark(db: State, user: User, handle: Handle) -> Check {
  if find_check(db, user, handle.check_key)?.id != handle.check_id {
    fail calls.not_found(no_such_check)
  }

  check(db, user, handle.check_key, :mark)
}

// Returns why they may not, or none if they may. The page is sent these answers too, so it offers
// only what the server would allow.
pub fn refusal(user: User, saved: Check, action: CheckAction) -> Str? {
  refusals(action, saved.is_signed(), saved.checker_id == user.id, roles.is_cataloger(user.role))
}

table refusals(action: CheckAction, is_signed: Bool, is_own: Bool, is_cataloger: Bool) -> Str? {
  :read    | _     | _     | _     => none
  _        | true  | _     | _     => "This check has been signed, so nobody can change it."
  _        | false | true  | _     => none
  :mark    | false | false | _     => "Only the person who began this check can mark or sign it."
  :discard | false | false | true  => none
  :discard | false | false | false => "Only a cataloger can discard someone else's check."
}

// The keys of a book's loans, oldest first.
pub fn loans_of(db: State, _user: User, book_id: Str) -> List<CheckKey> {
  db.loans.all().under(book_id).keys()
}

pub fn find_loan(db: State, _user: User, key: CheckKey) -> Loan? { db.loans.get(key) }

pub fn loan(db: State, user: User, key: CheckKey) -> Loan {
  find_loan(db, user, key) else fail calls.not_found("That loan has been canceled.")
}

pub fn loan_to_sell(db: State, user: User, key: CheckKey) -> Loan {
  if not roles.is_cataloger(user.role) {
    fail calls.forbidden("Only a cataloger can record or undo a sale.")
  }

  loan(db, user, key)
}

// Borrowers belong to the whole shop, so it takes a User to read one, but any User will do.
const shop = "shop"

pub fn kept_private(named: Borrower) -> Private<Borrower> { Private(shop, named) }

pub fn borrower(_user: User, saved: Loan) -> Borrower {
  saved.borrower.read(private_rows.read_as(shop)) else panic("the shop owns every borrower")
}
