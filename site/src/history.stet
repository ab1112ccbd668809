// A book's checks, newest first.
import locale
import ../../src/books { BookView }
import ../../src/checks { CheckView }
import ./changes { ChangesLink }
import ./wording

pub view History(book: BookView) {
  <ul class="list history">
    for past in book.checks.reversed() { <PastCheck book={book} past={past}/> }
  </ul>
}

view PastCheck(book: BookView, past: CheckView) {
  <li>
    <div>
      <a href="/books/{book.id}/checks/{past.number}">{wording.check_title(past)}</a>
      <small>
        "{wording.checker(past)} · {locale.moment_date(past.sign_off?.at else past.begun_at)}"
      </small>
    </div>
    if not past.inspection.remarks.is_blank() { <i class="prose">{past.inspection.remarks}</i> }
    if past.sign_off is none {
      <span class="badge warning">"Not signed"</span>
    } else {
      <ChangesLink book={book} shown={past}/>
    }
  </li>
}
