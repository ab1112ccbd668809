// The tests that `State.rules` makes of each check that's added, edited or removed.
import server/saved_state { Tx }
import ../share/collation
import ../share/inspection { Inspection }
import ./roles
import ./state { Check, CheckKey, State }

pub fn keeps_signed_checks(before: State, after: State) -> Bool {
  after.checks.all_old_rows(before.checks, was => was.sign_off is none)
}

// A cataloger may also discard one.
pub fn only_its_checker_edits(before: State, after: State, tx: Tx) -> Bool {
  after.checks.all_changes(before.checks, (_, was, now) => {
    is_own = was is none or was?.checker_id == tx.user_id
    saved = now else return is_own or roles.is_cataloger(tx.role)
    is_own and saved.checker_id == tx.user_id
  })
}

// Signed checks are never removed, so this leaves only a book's last check unsigned.
pub fn begins_after_a_signed_check(before: State, after: State) -> Bool {
  after.checks.all_changes(before.checks, (key, was, _) => {
    was is not none or key.1 == 1 or (key.1 > 1 and is_signed(after, key_before(key)))
  })
}

// The review before signing gives the captions that were corrected after this count.
pub fn keeps_corrections_at_start(before: State, after: State) -> Bool {
  after.checks.all_changes(before.checks, (key, was, now) => {
    saved = now else return true
    if was is some(draft) {
      return saved.corrections_at_start == draft.corrections_at_start
    }

    saved.corrections_at_start == after.books.get(key.0)?.corrections
  })
}

// The count never goes back, so an id and a count only ever stand for one inspection.
pub fn counts_each_edit(before: State, after: State) -> Bool {
  after.checks.all_changes(before.checks, (_, was, now) => {
    (some(draft), some(saved)) = (was, now) else return true
    saved.id == draft.id
      and (saved.edits > draft.edits
        or (saved.edits == draft.edits and saved.inspection == draft.inspection))
  })
}

pub fn signing_keeps_the_inspection(before: State, after: State) -> Bool {
  after.checks.all_changes(before.checks, (_, was, now) => {
    now?.sign_off is none or now?.inspection == was?.inspection
  })
}

pub fn signs_with_present_details(before: State, after: State) -> Bool {
  after.checks.all_changes(before.checks, (key, _, now) => {
    saved = now else return true
    sign_off = saved.sign_off else return true
    book = after.books.get(key.0) else return false
    sign_off.name == (after.names.get(saved.checker_id) else "")
      and sign_off.title == book.details.title
      and sign_off.stock_number == book.details.stock_number
      and sign_off.corrections == book.corrections
  })
}

pub fn signs_only_when_all_examined(before: State, after: State) -> Bool {
  after.checks.all_changes(before.checks, (key, _, now) => {
    saved = now else return true
    if not saved.is_signed() { return true }
    book = after.books.get(key.0) else return false
    book.gatherings.all(gathering => saved.inspection.examined.has(gathering.signature))
  })
}

pub fn saves_only_real_marks(before: State, after: State) -> Bool {
  after.checks.all_changes(before.checks, (key, _, now) => {
    now is not some(saved) or marks_only_real_leaves(after, key.0, saved)
  })
}

fn marks_only_real_leaves(db: State, book_id: Str, saved: Check) -> Bool {
  claim result == is_on_real_leaves(db, book_id, saved)

  book = db.books.get(book_id) else return false
  saved.inspection.findings.by_leaf.all((leaf, _) => book.has(leaf))
}

// The check is of a book in the register, and only marks leaves that the book has.
pub spec fn is_on_real_leaves(db: State, book_id: Str, saved: Check) -> Bool {
  db.books.row(book_id) is some(book) and every leaf, _ in saved.inspection.findings.by_leaf {
    collation.is_in_book(leaf, book.gatherings)
  }
}

pub fn begins_with_the_last_findings(before: State, after: State) -> Bool {
  after.checks.all_changes(before.checks, (key, was, now) => {
    was is not none or now?.inspection == starting_point(after, key)
  })
}

// The last check's marks and leaf notes, with no gathering examined and no remarks.
fn starting_point(db: State, key: CheckKey) -> Inspection {
  last = db.checks.get(key_before(key)) else return Inspection {}
  Inspection { findings: last.inspection.findings }
}

pub fn hides_marks_only_while_under_way(before: State, after: State) -> Bool {
  after.checks.all_changes(before.checks, (_, was, now) => {
    now is not some(saved)
      or saved.hidden.by_leaf.is_empty()
      or (was is not none and not saved.is_signed())
  })
}

pub fn is_signed(db: State, key: CheckKey) -> Bool { db.checks.get(key)?.sign_off is not none }

// The key of the book's check before this one. checks.stet has its own, so that one slip can't
// change both a call and its rule.
pub fn key_before(key: CheckKey) -> CheckKey { (key.0, key.1 - 1) }
