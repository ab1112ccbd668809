// The books in the register.
import fields
import server/backend { User }
import ./access
import ./state { State }

pub data ListedBook { key id: Text, stock_number: Text, title: Text, author: Text, imprint: Text }

pub ListedBook is fields.Fields

export query list(user: User, db: State) -> List<ListedBook> {
  access.books(db, user).map(((id, book)) => ListedBook {
    id,
    stock_number: book.details.stock_number,
    title: book.details.title,
    author: book.details.author,
    imprint: book.details.imprint,
  })
}
