// Who may do what. Queries and mutations get their rows from these functions, and don't test the
// user themselves.
import server/backend { User }
import ./state { Book, State }

// Everyone in the shop sees every book. Only the server can make a User, so a visitor can't.
pub fn books(db: State, _user: User) -> List<(Text, Book)> { db.books.all().to_list() }
