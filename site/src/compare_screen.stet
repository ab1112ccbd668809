// What changed between two signed checks of a book.
import locale
import ../../share/comparison { Outcome }
import ../../src/books { BookView }
import ../../src/checks { CheckSummary, CheckView }
import ./changes { ChangedFolds, ChangesTable }
import ./layout { BackToBook, PrintButton, Shell }
import ./since_signing { EditedSinceSigning }
import ./wording

view CompareScreen(
  id: Text,
  edit from: Int = 1,
  edit to: Int = 2,
) at "/books/{id}/compare" in Shell {
  live book = await Server.books.one(id)
  live comparing = await Server.books.compare(id, @from, @to)

  <title>"What changed in {@book.details.title} · Leaf by Leaf"</title>
  <header>
    <hgroup><BackToBook book={@book}/><h1>"What changed"</h1></hgroup>
    <PrintButton/>
  </header>
  <div class="columns screen-only">
    <CheckPicker label="Compare" signed={@comparing.signed} number={edit @from}/>
    <CheckPicker label="With" signed={@comparing.signed} number={edit @to}/>
  </div>
  if @comparing.chosen is some((before, after)) {
    <Comparison book={@book} before={before} after={after}/>
  } else {
    <p class="empty">"Choose two signed checks to compare."</p>
  }
}

view CheckPicker(label: Str, signed: [CheckSummary], edit number: Int) {
  <label>
    {label}
    <select value={edit @number}>
      for past in signed {
        <option value={past.number}>{wording.check_title(past)}</option>
      }
    </select>
  </label>
}

view Comparison(book: BookView, before: CheckView, after: CheckView) {
  live was = before.inspection.findings
  live now = after.inspection.findings
  live earlier = before.as_signed else book.gatherings
  live later = after.as_signed else book.gatherings
  live listed = comparison.changes(book.gatherings, @was, @now)
  live outcome = Outcome.of(@listed)
  live at_risk = comparison.newly_endangered(book.gatherings, @was, @now)

  <div class="alert outcome {wording.tone(@outcome)}" role="status">
    <p>
      <strong>"{wording.outcome(@outcome)}."</strong>
      if not @at_risk.is_empty() {
        " Newly endangered: {@at_risk.map(leaf => leaf.name()).join(", ")}."
      }
    </p>
  </div>
  if not @listed.is_empty() {
    <ChangesTable earlier={@earlier} later={@later} listed={@listed}/>
  }
  <div class="columns">
    <Side heading="Before" book={book} shown={before}/>
    <Side heading="After" book={book} shown={after}/>
  </div>
  if not @listed.is_empty() {
    <ChangedFolds earlier={@earlier} later={@later} before={@was} after={@now}/>
  }
}

view Side(heading: Str, book: BookView, shown: CheckView) {
  <div class="card stack side">
    <h2>{heading}</h2>
    <a class="link" href="/books/{book.id}/checks/{shown.summary.number}">
      {wording.check_title(shown.summary)}
    </a>
    if shown.summary.sign_off is some(signed) {
      <small class="muted">
        "Signed by {wording.checker(shown.summary)}, {locale.date_time(signed.at)}"
      </small>
      <EditedSinceSigning book={book} shown={shown}/>
    }
    if not shown.inspection.remarks.is_blank() { <p class="prose">{shown.inspection.remarks}</p> }
  </div>
}
