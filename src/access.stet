// Who may do what. Queries and mutations get their rows from these functions, and don't test the
// user themselves.
import calls
import server/backend { User }
import ./roles
import ./state { Book, State }

// Everyone in the shop sees every book. Only the server can make a User, so a visitor can't.
pub fn books(db: State, _user: User) -> List<(Text, Book)> { db.books.all().to_list() }

pub fn book(db: State, _user: User, id: Str) -> Book {
  db.books.get(id) else fail calls.not_found("That book isn't in the register.")
}

pub fn check_cataloger(user: User) {
  if not roles.is_cataloger(user.role) {
    fail calls.forbidden("Only a cataloger can enter, edit or remove a book.")
  }
}

pub fn book_to_edit(db: State, user: User, id: Str) -> Book {
  check_cataloger(user)
  book(db, user, id)
}
