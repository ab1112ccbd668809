// What the server saves, and the rules that it follows. Rows are held in memory, and each change is
// synced to a log on disk before the reply is sent.
import unicode
import server/members
import server/saved_state
import server/store
import ../share/collation { Collation }
import ./roles { Role }

// A form shows the message that follows each `where`.
pub type UserName = Text
  where not it.is_blank() and it.char_count() <= 100, "Enter a name of up to 100 characters."

pub type StockNumber = Text
  where not it.is_blank() and it.char_count() <= 20, "Enter a stock number of up to 20 characters."

pub type Title = Text
  where not it.is_blank() and it.char_count() <= 200, "Enter a title of up to 200 characters."

pub type Line = Text where it.char_count() <= 200, "Keep this to 200 characters."
pub type Paragraph = Text where it.char_count() <= 2_000, "Keep this to 2,000 characters."

pub data Details {
  stock_number: StockNumber,
  title: Title,
  author: Line = "",
  imprint: Line = "",
  description: Paragraph = "",
}

pub data Book { details: Details, gatherings: Collation }

pub data BookIndexes { stock_number: store.Index<Text> }

pub BookIndexes is store.Indexes<Text, Book> {
  fn add_keys(edit self, _id: Text, book: Book) {
    @stock_number.add_unique(unicode.name_key(book.details.stock_number))
  }
}

pub type State {
  // By user id. Show these to others, and not email addresses.
  pub names: store.Table<Text, UserName> = store.Table(),
  pub books: store.Table<Text, Book, store.InMemory, BookIndexes> = store.Table(),  // by id
}

pub State is store.Tables

pub const database = saved_state.Database<State>.new()

// Users sign in with an email address that they've shown is theirs. Their session is in a cookie.
pub const store_options: saved_state.Options = saved_state.Options {
  members: members.Options {
    token_transport: :cookie,
    names: :confirmed_emails,
    // So that a cataloger who leaves can be removed by another.
    top_role: Role.cataloger.rank(),
  },
}

pub State is saved_state.Stored {
  keeps_members = true
  keeps_jobs = true
  staff_role = Role.cataloger.rank()  // The lowest rank for an export that takes `Staff`.

  // This runs after every change, and if a rule is broken, nothing is saved.
  fn rules(before: State, after: State, edit tx: saved_state.Tx) {
    // A new table won't compile until it's listed here.
    State { names, books } = after
    is_cataloger = roles.is_cataloger(tx.role)

    only_own_name = names.all_changes(before.names, (member_id, _, _) => member_id == tx.user_id)
    tx.guard_rule("only a cataloger can set someone else's name", only_own_name or is_cataloger)

    kept_books = tx.keeps_rule(
      "only a cataloger can enter, edit or remove a book",
      books.all_changes(before.books, (_, _, _) => is_cataloger),
    )
    proved require kept_books
  }
}
