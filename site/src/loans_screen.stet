// Every loan, and how each book that has come back fared.
import locale
import extra/data_table { DataTable, FilterOption, column }
import ../../src/loans { Stage }
import ../../src/register { ListedLoan, Return }
import ./layout { BookLink, Shell }
import ./wording

table label_of(stage: Stage) -> Str {
  :leaving   => "Being checked out"
  :out       => "Out"
  :returning => "Being checked in"
  :returned  => "Back"
  :sold      => "Sold"
}

view LoansScreen() at "/loans" in Shell {
  live listed = await Server.register.all_loans()
  live stages = Stage.all.map(stage => FilterOption { value: stage.name, label: label_of(stage) })
  live columns = [
    column("title", "Book", cell_class: "wrap", also_shows: ["stock_number"]),
    column("terms.borrower.name", "Lent to", filter: true, cell_class: "wrap"),
    column("terms.due", "Due back"),
    column("stage", "Status", options: @stages),
    column("outcome", "On return", has_data: false),
  ]
  live table = data_table.table(@listed, loan => "{loan.book_id}/{loan.number}", @columns)

  <title>"Loans · Leaf by Leaf"</title>
  <h1>"Loans"</h1>
  <DataTable
    table={@table}
    label="Loans"
    empty="No loans yet. To send a book out, open it in the register."
  >
    view cell(loan, field) {
      match field {
        "title" => <BookLink href={address_of(loan)} title={loan.title} byline={loan.stock_number}/>
        "terms.due" => "{locale.date(loan.terms.due)}"
        "stage" => <StageCell loan={loan}/>
        "outcome" => if loan.on_return is some(found) { <ReturnCell found={found}/> }
        else => "{@table.cell_text(loan, field)}"
      }
    }
  </DataTable>
}

fn address_of(loan: ListedLoan) -> Href {
  if loan.stage != :returned { return "/books/{loan.book_id}" }
  "/books/{loan.book_id}/compare?from={loan.number}&to={loan.number + 1}"
}

view StageCell(loan: ListedLoan) {
  if loan.days_overdue > 0 {
    <span class="status danger">{wording.overdue(loan.days_overdue)}</span>
  } else {
    <span
      class="status"
      class.warning={loan.stage == :out}
      class.primary={loan.stage is :leaving | :returning}
    >
      {label_of(loan.stage)}
    </span>
  }
}

view ReturnCell(found: Return) {
  <span class="badge {wording.tone(found.outcome)}">{wording.outcome(found.outcome)}</span>
  if found.has_remarks { " " <span class="badge">"See remarks"</span> }
}
