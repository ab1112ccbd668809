// One check of one book.
import calls
import icons { Icon }
import locale
import router
import widgets/dialog
import ../../src/books { BookView }
import ../../src/checks { CheckView }
import ./bench { Bench }
import ./changes { ChangesLink }
import ./findings { FindingsTable, Totals }
import ./folds { FoldsSection }
import ./layout { BackToBook, PrintButton, Shell }
import ./lost_marks { LostMarks }
import ./since_signing { EditedSinceSigning }
import ./wording

view CheckScreen(id: Text, number: Int) at "/books/{id}/checks/{number}" in Shell {
  live book = await Server.books.one(id)
  live shown = await Server.checks.one(id, number)

  <title>"Check {number} of {@book.details.title} · Leaf by Leaf"</title>
  <header>
    <hgroup>
      <BackToBook book={@book}/>
      <h1>{wording.check_title(@shown.summary)}</h1>
    </hgroup>
    if @shown.summary.sign_off is not none { <PrintButton/> }
  </header>
  <LostMarks shown={@shown}/>
  if @shown.summary.may_mark {
    <Bench key={@shown.revision.handle.check_id} book={@book} draft={@shown}/>
  } else {
    <Record book={@book} shown={@shown}/>
  }
  if @shown.may_discard { <DiscardButton shown={@shown}/> }
}

view DiscardButton(shown: CheckView) {
  live decision = calls.deciding_on(shown.revision)

  action discard() {
    skip if running

    var detail = "What {shown.summary.checker} has marked in it will be lost."
    if shown.summary.occasion is :outgoing(_) { detail += " The loan will be canceled too." }
    if await dialog.confirm(
      "Discard this check?",
      detail,
      accept: "Discard it",
      is_destructive: true,
    ) {
      await Server.checks.discard(@decision.seen)
      router.push("/books/{shown.summary.book_id}")
    }
  }

  <div class="screen-only">
    <button class="ghost danger" on.click={discard()}>
      <Icon name={icons.trash_2}/>"Discard this check"
    </button>
  </div>
}

view Record(book: BookView, shown: CheckView) {
  live found = shown.inspection.findings
  live gatherings = shown.as_signed else book.gatherings

  <Seal book={book} shown={shown}/>
  <Totals gatherings={@gatherings} findings={@found}/>
  <FindingsTable gatherings={@gatherings} findings={@found}/>
  if not shown.inspection.remarks.is_blank() {
    <section><h2>"Remarks"</h2><p class="prose">{shown.inspection.remarks}</p></section>
  }
  <FoldsSection gatherings={@gatherings} findings={@found}/>
}

view Seal(book: BookView, shown: CheckView) {
  if shown.summary.sign_off is some(signed) {
    <div class="seal row">
      <Icon name={icons.signature}/>
      <p>
        <strong>"Signed by {wording.checker(shown.summary)}"</strong>
        <small class="muted">"{locale.date_time(signed.at)}. Nobody can change this check."</small>
        <EditedSinceSigning book={book} shown={shown}/>
      </p>
      if shown.outcome is some(outcome) {
        <span class="end"><ChangesLink shown={shown.summary} outcome={outcome}/></span>
      }
    </div>
  } else {
    <p class="alert warning">
      "This isn't signed yet. {shown.summary.checker} has examined {shown.inspection.examined.size} of {book.gatherings.size} gatherings."
    </p>
  }
}
