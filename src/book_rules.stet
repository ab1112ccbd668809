// The tests that `State.rules` makes of books, and of the captions that are kept for their signed
// checks. captions.stet says how those are kept.
import unicode
import server/saved_state { Tx }
import ../share/collation { Collation }
import ./check_rules { is_signed }
import ./roles
import ./state { State }

pub fn only_a_cataloger_edits(before: State, after: State, tx: Tx) -> Bool {
  after.books.all_changes(before.books, (_, _, _) => roles.is_cataloger(tx.role))
}

pub fn new_stock_numbers_are_free(before: State, after: State) -> Bool {
  after.books.all_new_values(
    before.books,
    book => unicode.name_key(book.details.stock_number),
    number => after.books.count_by(it => it.stock_number, number) <= 1,
  )
}

// Only the captions may differ.
pub fn keeps_checked_gatherings(before: State, after: State) -> Bool {
  after.books.all_changes(before.books, (id, was, now) => {
    was is not some(checked)
      or after.checks.count_under(id) == 0
      or (now is some(saved)
        and collation.match_but_for_captions(checked.gatherings, saved.gatherings))
  })
}

// A checked book's count of corrections only ever stands for one set of captions. Once its first
// check is signed, each set that's replaced is kept.
pub fn records_corrections(before: State, after: State) -> Bool {
  after.books.all_changes(before.books, (id, was, now) => {
    (some(earlier), some(later)) = (was, now) else return true
    if later.corrections == earlier.corrections {
      return later.gatherings == earlier.gatherings or after.checks.count_under(id) == 0
    }

    is_kept = after.superseded.get((id, earlier.corrections))?.gatherings == earlier.gatherings
    later.corrections > earlier.corrections and (is_kept or not is_signed(after, (id, 1)))
  })
}

// Such a row is only ever added, as a copy of what the book had until now.
pub fn supersedes_only_the_present(before: State, after: State) -> Bool {
  after.superseded.all_changes(before.superseded, (key, was, now) => {
    book = before.books.get(key.0) else return false
    was is none and key.1 == book.corrections and now?.gatherings == book.gatherings
  })
}

// The gatherings and captions that a sign-off's count of corrections stands for.
pub spec fn on_record(db: State, book_id: Str, corrections: Int) -> Collation? {
  if db.superseded.row((book_id, corrections)) is some(kept) { return kept.gatherings }
  book = db.books.row(book_id) else return none
  if book.corrections == corrections { book.gatherings } else { none }
}

// Once a book's first check is signed, what's on record for it stays so.
pub spec fn keeps_what_is_on_record(before: State, after: State) -> Bool {
  every key: (Text, Int) {
    if before.checks.row((key.0, 1))?.sign_off is not none
        and on_record(before, key.0, key.1) is some(signed) {
      on_record(after, key.0, key.1) == signed
    }
  }
}
