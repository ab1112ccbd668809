// Correcting a checked book's captions. A signed check has to keep the ones that it was signed
// with, and a checker has to be shown any that change while they work. Captions are too long to
// copy into every check, so a count stands for them:
//
// - `Book.corrections` counts the saves that corrected captions while the book had a check. It's
//   part of a check's `Revision`, so a correction stops a screen that's out of date from signing.
//
// For a signed check:
// - `SignOff.corrections` is the book's count at the signing.
// - `State.superseded` has the gatherings that each count stood for, once they've been replaced.
//   They aren't kept until the book's first check is signed, since nothing would ask for them.
// - `CheckView.as_signed` is that row for the sign-off's count. If there's none, the captions are
//   still the book's.
//
// For a check that's under way:
// - `Check.corrections_at_start` is the book's count when it began.
// - `Book.last_corrected` has the count just after each plate's latest correction. The review lists
//   the plates whose count is higher than the check's.
//
// book_rules.stet holds every save to this. share/corrections.stet works out which plates differ.
import server/backend { User }
import ../share/collation { Collation }
import ./access
import ./state { Book, Check, State, Superseded }

// `edited` is about to replace `saved`, a checked book, and has other captions.
pub fn record_correction(edit db: State, user: User, id: Text, saved: Book, edit edited: Book) {
  edited.corrections += 1
  edited.last_corrected.record(saved.gatherings, edited.gatherings, edited.corrections)
  if access.find_check(db, user, (id, 1))?.sign_off is not none {
    db.superseded.insert((id, saved.corrections), Superseded { gatherings: saved.gatherings })
  }
}

// The book's gatherings as they were when this was signed, if it has been corrected since.
pub fn as_signed(db: State, user: User, book_id: Str, saved: Check) -> Collation? {
  sign_off = try saved.sign_off
  access.superseded(db, user, book_id, sign_off.corrections)
}
