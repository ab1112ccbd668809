// One book: where it is, the state of its leaves, and its history.
import icons { Icon }
import ../../share/condition { Findings }
import ../../src/account
import ../../src/books
import ./findings { FindingsTable, Totals }
import ./folds { FoldsSection }
import ./history { History }
import ./layout { Shell }
import ./whereabouts { Whereabouts }
import ./wording

view BookScreen(id: Text) at "/books/{id}" in Shell {
  live book = await Server.books.one(id)
  live past = await Server.books.past(id)
  live is_cataloger = await Server.account.is_cataloger()
  live details = @book.details

  <title>"{@details.title} · Leaf by Leaf"</title>
  <header>
    <hgroup>
      <h1>{@details.title}</h1>
      <p>{wording.dotted([@details.author, @details.imprint, @details.stock_number])}</p>
    </hgroup>
    if @is_cataloger {
      <a class="button ghost" href="/books/{id}/edit"><Icon name={icons.pencil}/>"Edit"</a>
    }
  </header>
  if not @details.description.is_blank() { <p class="prose">{@details.description}</p> }
  <Whereabouts book={@book} is_cataloger={@is_cataloger}/>
  if not @past.checks.is_empty() {
    <div class="columns">
      <section class="wide">
        <h2>"Condition"</h2>
        if @past.condition is some(found) {
          <Totals gatherings={@book.gatherings} findings={found}/>
          <FindingsTable gatherings={@book.gatherings} findings={found}/>
        } else {
          <p class="muted">"This will be known when the first check is signed."</p>
        }
      </section>
      <section><h2>"History"</h2><History listed={@past.checks}/></section>
    </div>
  }
  <FoldsSection gatherings={@book.gatherings} findings={@past.condition else Findings {}}/>
}
