// A book's checks, newest first.
import locale
import ../../src/books { PastCheck }
import ./changes { ChangesLink }
import ./wording

pub view History(listed: [PastCheck]) {
  <ul class="list history">
    for past in listed.reversed() key past.summary.number { <HistoryRow past={past}/> }
  </ul>
}

view HistoryRow(past: PastCheck) {
  live shown = past.summary

  <li>
    <div>
      <a href="/books/{@shown.book_id}/checks/{@shown.number}">{wording.check_title(@shown)}</a>
      <small>
        "{wording.checker(@shown)} · {locale.moment_date(@shown.sign_off?.at else @shown.begun_at)}"
      </small>
    </div>
    if not past.remarks.is_blank() { <i class="prose">{past.remarks}</i> }
    if @shown.sign_off is none {
      <span class="badge warning">"Not signed"</span>
    } else if past.outcome is some(outcome) {
      <ChangesLink shown={@shown} outcome={outcome}/>
    }
  </li>
}
