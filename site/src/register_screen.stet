// The first screen, which lists every book.
import icons { Icon }
import extra/data_table { DataTable, FilterOption, Query, column }
import widgets/dialog
import ../../src/account
import ../../src/register { ListedBook, Status, Tally }
import ../../src/samples
import ./layout { BookLink, Shell }
import ./wording

view RegisterScreen(
  edit search: Text = "",
  edit filter: Text = "",
  edit sort: Text = "",
  edit page: Int = 1,
  edit page_size: Int = 25,
) at "/" in Shell {
  live listed = await Server.register.books()
  live is_cataloger = await Server.account.is_cataloger()
  live query = Query {
    search: @search,
    filter: @filter,
    sort: @sort,
    page: @page,
    page_size: @page_size,
  }

  <title>"Register · Leaf by Leaf"</title>
  <header>
    <h1>"Register"</h1>
    if @is_cataloger {
      <a class="button primary" href="/books/new"><Icon name={icons.plus}/>"Enter a book"</a>
    }
  </header>
  if @listed.is_empty() {
    <NoBooks is_cataloger={@is_cataloger}/>
  } else {
    <Overview listed={@listed}/>
    <BookTable
      listed={@listed}
      query={@query}
      on.query={(@search, @filter, @sort, @page, @page_size) = value.parts()}
    />
  }
}

view NoBooks(is_cataloger: Bool) {
  action load_samples() {
    skip if running

    detail =
      "They come with no checks and no loans. You can remove each one until it's been checked."
    if await dialog.confirm("Load the sample books?", detail, accept: "Load them") {
      await Server.samples.load()
    }
  }

  <div class="empty">
    <Icon name={icons.library}/>
    <h2>"No books yet"</h2>
    if is_cataloger {
      <p>"Enter a book and its gatherings, and anyone in the shop can check it."</p>
      <button on.click={load_samples()}>"Try three sample books"</button>
    } else {
      <p>"When a cataloger has entered a book, you can check it here."</p>
    }
  </div>
}

view Overview(listed: List<ListedBook>) {
  live stock = listed.filter(book => book.status != :sold)
  live overdue = @stock.count(book => book.status == :overdue)

  <dl class="stats">
    <div><dt>"In stock"</dt><dd>"{@stock.size}"</dd></div>
    <div>
      <dt>"Out of the shop"</dt>
      <dd>"{@stock.count(book => book.status is :out | :overdue)}"</dd>
      if @overdue > 0 { <dd class="danger">"{@overdue} overdue"</dd> }
    </div>
    <div>
      <dt>"Being checked"</dt><dd>"{@stock.count(book => book.status == :being_checked)}"</dd>
    </div>
    <div>
      <dt>"With endangered leaves"</dt>
      <dd>"{@stock.count(book => (book.tally?.endangered else 0) > 0)}"</dd>
    </div>
  </dl>
  for book in listed {
    number = book.my_check else continue
    <p class="alert primary unfinished">
      <span>
        "You haven't finished checking "
        <a href="/books/{book.id}/checks/{number}">{book.title}</a> "."
      </span>
    </p>
  }
}

table look_of(status: Status) -> (Str, Literal) {
  :not_checked   => ("Not checked yet", "muted")
  :on_the_shelf  => ("On the shelf", "success")
  :being_checked => ("Being checked", "primary")
  :out           => ("Out", "warning")
  :overdue       => ("Overdue", "danger")
  :sold          => ("Sold", "muted")
}

view BookTable(listed: List<ListedBook>, query: Query, on.query: Query) {
  live statuses =
    Status.all.map(status => FilterOption { value: status.name, label: look_of(status).0 })
  live columns = [
    column("title", "Book", cell_class: "wrap", also_shows: ["author", "imprint"]),
    column("stock_number", "Stock no."),
    column("leaves", "Leaves", cell_class: "wide-only", searchable: false),
    column("status", "Where", options: @statuses, cell_class: "wrap", also_shows: ["holder"]),
    column("condition", "Condition", cell_class: "wrap", has_data: false),
  ]
  live table = data_table.table(
    listed,
    book => book.id,
    @columns,
    query,
    default_sort: "stock_number",
    on.query: on.query(value),
  )

  <DataTable table={@table} label="Books">
    view cell(book, field) {
      match field {
        "title" => <BookLink
          href="/books/{book.id}"
          title={book.title}
          byline={wording.dotted([book.author, book.imprint])}
        />
        "status" => <StatusCell book={book}/>
        "condition" => if book.tally is some(tally) { <TallyBadges tally={tally}/> }
        else => "{@table.cell_text(book, field)}"
      }
    }
  </DataTable>
}

view StatusCell(book: ListedBook) {
  (label, tone) = look_of(book.status)

  <div class="two-lines">
    <span class="status {tone}">{label}</span> " " <small class="muted">{book.holder}</small>
  </div>
}

view TallyBadges(tally: Tally) {
  <span class="badges">
    if tally.missing + tally.loose + tally.stained == 0 { <span class="muted">"Sound"</span> }
    <Count flaw="missing" count={tally.missing}/>
    <Count flaw="loose" count={tally.loose}/>
    <Count flaw="stained" count={tally.stained}/>
    <Count flaw="endangered" count={tally.endangered}/>
  </span>
}

view Count(flaw: Literal, count: Int) {
  if count > 0 {
    <span class="badge flawed flaw-{flaw}">"{count} {flaw}"</span> " "
  }
}
