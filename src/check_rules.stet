// The tests that `State.rules` makes of each check or loan that's added, edited or removed.
import ../share/collation { Collation }
import ../share/inspection { Inspection }
import ./state { Check, CheckKey, State }

pub fn is_by_its_checker(user_id: Str, is_cataloger: Bool, was: Check?, now: Check?) -> Bool {
  is_own = was is none or was?.checker_id == user_id
  if now is some(saved) { is_own and saved.checker_id == user_id } else { is_own or is_cataloger }
}

// Signed checks are never removed, so this leaves only a book's last check unsigned.
pub fn follows_a_signed_check(db: State, key: CheckKey) -> Bool {
  (book_id, number) = key
  number == 1 or (number > 1 and is_signed(db, (book_id, number - 1)))
}

// The last check's marks and leaf notes, with no gathering examined and no remarks.
pub fn starting_point(db: State, key: CheckKey) -> Inspection {
  last = db.checks.get((key.0, key.1 - 1)) else return Inspection {}
  Inspection { findings: last.inspection.findings }
}

// The review before signing gives the captions that were corrected after this count.
pub fn has_its_starting_count(db: State, book_id: Str, was: Check?, now: Check) -> Bool {
  if was is some(draft) {
    return now.corrections_at_start == draft.corrections_at_start
  }

  now.corrections_at_start == db.books.get(book_id)?.corrections
}

// The count never goes back, so an id and a count only ever stand for one inspection.
pub fn counts_its_edit(was: Check, now: Check) -> Bool {
  now.id == was.id
    and (now.edits > was.edits or (now.edits == was.edits and now.inspection == was.inspection))
}

pub fn has_true_names_if_signed(db: State, book_id: Str, saved: Check) -> Bool {
  sign_off = saved.sign_off else return true
  book = db.books.get(book_id) else return false
  sign_off.name == (db.names.get(saved.checker_id) else "")
    and sign_off.title == book.details.title
    and sign_off.stock_number == book.details.stock_number
    and sign_off.corrections == book.corrections
}

pub fn is_complete_if_signed(db: State, book_id: Str, saved: Check) -> Bool {
  if not saved.is_signed() { return true }
  book = db.books.get(book_id) else return false
  book.gatherings.all(gathering => saved.inspection.examined.has(gathering.signature))
}

// Only the captions may differ.
pub fn keeps_checked_gatherings(before: State, after: State) -> Bool {
  after.books.all_changes(before.books, (id, was, now) => {
    was is not some(checked)
      or after.checks.count_under(id) == 0
      or (now is some(saved)
        and collation.match_but_for_captions(checked.gatherings, saved.gatherings))
  })
}

// A checked book's count of corrections only ever stands for one set of captions. Once its first
// check is signed, each set that's replaced is kept.
pub fn records_corrections(before: State, after: State) -> Bool {
  after.books.all_changes(before.books, (id, was, now) => {
    (some(earlier), some(later)) = (was, now) else return true
    if later.corrections == earlier.corrections {
      return later.gatherings == earlier.gatherings or after.checks.count_under(id) == 0
    }

    is_kept = after.superseded.get((id, earlier.corrections))?.gatherings == earlier.gatherings
    later.corrections > earlier.corrections and (is_kept or not is_signed(after, (id, 1)))
  })
}

// Such a row is only ever added, as a copy of what the book had until now.
pub fn supersedes_only_the_present(before: State, after: State) -> Bool {
  after.superseded.all_changes(before.superseded, (key, was, now) => {
    book = before.books.get(key.0) else return false
    was is none and key.1 == book.corrections and now?.gatherings == book.gatherings
  })
}

// The gatherings and captions that a sign-off's count of corrections stands for.
pub spec fn on_record(db: State, book_id: Str, corrections: Int) -> Collation? {
  if db.superseded.row((book_id, corrections)) is some(kept) { return kept.gatherings }
  book = db.books.row(book_id) else return none
  if book.corrections == corrections { book.gatherings } else { none }
}

// Once a book's first check is signed, what's on record for it stays so.
pub spec fn keeps_what_is_on_record(before: State, after: State) -> Bool {
  every key: (Text, Int) {
    if before.checks.row((key.0, 1))?.sign_off is not none
        and on_record(before, key.0, key.1) is some(signed) {
      on_record(after, key.0, key.1) == signed
    }
  }
}

pub fn saves_only_real_marks(before: State, after: State) -> Bool {
  after.checks.all_changes(before.checks, (key, _, now) => {
    now is not some(saved) or marks_only_real_leaves(after, key.0, saved)
  })
}

fn marks_only_real_leaves(db: State, book_id: Str, saved: Check) -> Bool {
  claim result == is_on_real_leaves(db, book_id, saved)

  book = db.books.get(book_id) else return false
  saved.inspection.findings.by_leaf.all((leaf, _) => book.has(leaf))
}

// The check is of a book in the register, and only marks leaves that the book has.
pub spec fn is_on_real_leaves(db: State, book_id: Str, saved: Check) -> Bool {
  db.books.row(book_id) is some(book) and every leaf, _ in saved.inspection.findings.by_leaf {
    collation.is_in_book(leaf, book.gatherings)
  }
}

// The loan's outgoing check is signed, and its return check hasn't begun.
pub fn is_out(db: State, loan: CheckKey) -> Bool {
  is_signed(db, loan) and not db.checks.has((loan.0, loan.1 + 1))
}

pub fn is_back(db: State, loan: CheckKey) -> Bool {
  is_signed(db, loan) and is_signed(db, (loan.0, loan.1 + 1))
}

fn is_signed(db: State, key: CheckKey) -> Bool { db.checks.get(key)?.sign_off is not none }
