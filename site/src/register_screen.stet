// The first screen, which lists every book.
import icons { Icon }
import extra/data_table { DataTable, column }
import ../../src/account
import ../../src/books { ListedBook }
import ./layout { BookLink, Shell }
import ./wording

view RegisterScreen() at "/" in Shell {
  live listed = await Server.books.list()
  live is_cataloger = await Server.account.is_cataloger()

  <title>"Register · Leaf by Leaf"</title>
  <header>
    <h1>"Register"</h1>
    if @is_cataloger {
      <a class="button primary" href="/books/new"><Icon name={icons.plus}/>"Enter a book"</a>
    }
  </header>
  if @listed.is_empty() {
    <div class="empty"><h2>"No books yet"</h2></div>
  } else {
    <BookTable listed={@listed}/>
  }
}

view BookTable(listed: List<ListedBook>) {
  live columns = [
    column("title", "Book", cell_class: "wrap", also_shows: ["author", "imprint"]),
    column("stock_number", "Stock no."),
  ]
  live table = data_table.table(listed, book => book.id, @columns, default_sort: "stock_number")

  <DataTable table={@table} label="Books">
    view cell(book, field) {
      match field {
        "title" => <BookLink
          href="/books/{book.id}"
          title={book.title}
          byline={wording.dotted([book.author, book.imprint])}
        />
        else => "{@table.cell_text(book, field)}"
      }
    }
  </DataTable>
}
