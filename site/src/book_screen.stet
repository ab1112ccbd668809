// One book: where it is, the state of its leaves, and its history.
import icons { Icon }
import ../../src/account
import ../../src/books
import ./folds { BookFolds, Legend }
import ./layout { Shell }
import ./wording

view BookScreen(id: Text) at "/books/{id}" in Shell {
  live book = await Server.books.one(id)
  live is_cataloger = await Server.account.is_cataloger()
  live details = @book.details

  <title>"{@details.title} · Leaf by Leaf"</title>
  <header>
    <hgroup>
      <h1>{@details.title}</h1>
      <p>{wording.dotted([@details.author, @details.imprint, @details.stock_number])}</p>
    </hgroup>
    if @is_cataloger {
      <a class="button ghost" href="/books/{id}/edit"><Icon name={icons.pencil}/>"Edit"</a>
    }
  </header>
  if not @details.description.is_blank() { <p class="prose">{@details.description}</p> }
  <section>
    <header>
      <hgroup>
        <h2>"Gatherings"</h2>
        <p class="formula">{wording.make_up(@book.gatherings)}</p>
      </hgroup>
      <Legend/>
    </header>
    <BookFolds gatherings={@book.gatherings}/>
  </section>
}
