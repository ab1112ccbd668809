// Checking a book, from beginning a check to signing it.
import calls { Edit, Seen }
import server/backend { Tx, User }
import ../share/collation { Collation, Leaf, Signature }
import ../share/comparison { Change, Outcome }
import ../share/condition { Condition, Finding, Findings, Flaw, HiddenMarks, Note }
import ../share/inspection { Inspection, Remarks }
import ./access { Handle }
import ./account
import ./book_rules
import ./captions
import ./state { Book, Borrower, Check, CheckKey, Details, SignOff, State }

pub type Occasion = shelf | outgoing(Borrower) | returning(Borrower)

// Stands for all that someone was shown of a check, which may be too long to send back. Signing or
// discarding is refused if this has changed. The book's count of `corrections` covers its captions.
pub data Revision { handle: Handle, edits: Int, occasion: Occasion, corrections: Int }

// This has no findings, so that a list of a book's checks doesn't grow with their leaf notes.
pub data CheckSummary {
  book_id: Text,
  key number: Int,
  occasion: Occasion,
  checker: Text,  // Their account's present name. `sign_off` has the one that they signed with.
  begun_at: Moment,
  gatherings_examined: Int,
  sign_off: SignOff?,
  may_mark: Bool,
}

pub fn summary(db: State, user: User, key: CheckKey) -> CheckSummary {
  claim if succeeds {
    db.checks.row((result.book_id, result.number)) is some(row)
      and result.sign_off == row.sign_off
      and result.checker == (db.names.row(row.checker_id) else "")
  }

  saved = access.check(db, user, key, :read)
  CheckSummary {
    book_id: key.0,
    number: key.1,
    occasion: occasion_of(db, user, key),
    checker: account.name_of(db, saved.checker_id),
    begun_at: saved.begun_at,
    gatherings_examined: saved.inspection.examined.size,
    sign_off: saved.sign_off,
    may_mark: access.refusal(user, saved, :mark) is none,
  }
}

pub data CheckView {
  summary: CheckSummary,
  inspection: Inspection,
  hidden: HiddenMarks,      // So that the bench can show a press before it's saved.
  outcome: Outcome?,        // Since the check before it, if there is one.
  to_review: List<Change>,  // Those changes in full, for whoever is to sign it.
  as_signed: Collation?,    // The book's gatherings, if a caption was corrected after the signing.
  corrections_at_start: Int?,
  revision: Revision,
  may_discard: Bool,
}

pub fn shown(db: State, user: User, key: CheckKey) -> CheckView {
  // The revision that a screen is sent stands for the marks that come with it.
  claim if succeeds {
    is_current(db, result.revision) and result.inspection == recorded(db, result.revision.handle)
  }

  claim if succeeds {
    result.revision.handle.check_key == (result.summary.book_id, result.summary.number)
  }

  // A signed check's screen gets its captions from here, or else they're still the book's.
  claim if succeeds and result.summary.sign_off is some(sign_off) {
    if book_rules.on_record(db, key.0, sign_off.corrections) is some(signed) {
      result.as_signed == signed
        or (result.as_signed is none and db.books.row(key.0)?.gatherings == signed)
    }
  }

  saved = access.check(db, user, key, :read)
  (summed_up, changes) = (summary(db, user, key), since_previous(db, user, key, saved))
  CheckView {
    summary: summed_up,
    inspection: saved.inspection,
    hidden: saved.hidden,
    outcome: changes.map(listed => Outcome.of(listed)),
    to_review: if summed_up.may_mark { changes else [] } else { [] },
    as_signed: captions.as_signed(db, user, key.0, saved),
    corrections_at_start: saved.corrections_at_start,
    revision: revision_of(db, user, key, saved),
    may_discard: access.refusal(user, saved, :discard) is none,
  }
}

// The key of the book's check before this one. No check has it if this is the first.
fn key_before(key: CheckKey) -> CheckKey { (key.0, key.1 - 1) }

// This is none for a book's first check.
pub fn since_previous(db: State, user: User, key: CheckKey, saved: Check) -> List<Change>? {
  previous = try access.find_check(db, user, key_before(key))
  gatherings = access.book(db, user, key.0).gatherings
  comparison.changes(gatherings, previous.inspection.findings, saved.inspection.findings)
}

fn revision_of(db: State, user: User, key: CheckKey, saved: Check) -> Revision {
  Revision {
    handle: Handle { check_key: key, check_id: saved.id },
    edits: saved.edits,
    occasion: occasion_of(db, user, key),
    corrections: access.book(db, user, key.0).corrections,
  }
}

fn occasion_of(db: State, user: User, key: CheckKey) -> Occasion {
  if access.find_loan(db, user, key) is some(loan) { return :outgoing(access.borrower(user, loan)) }
  previous = access.find_loan(db, user, key_before(key)) else return :shelf
  :returning(access.borrower(user, previous))
}

export query one(user: User, db: State, book_id: Text, number: Int) -> CheckView {
  shown(db, user, (book_id, number))
}

// Begins a check that isn't part of a loan, and returns its number.
export mutation begin(user: User, edit db: State, edit tx: Tx, book_id: Text) -> Int {
  require_in_shop(db, user, book_id)
  add_next(edit db, edit tx, user, book_id)
}

pub fn require_in_shop(db: State, user: User, book_id: Str) {
  last: CheckKey = (book_id, access.check_count(db, user, book_id))
  if access.find_loan(db, user, last) is some(loan)
      and access.check(db, user, last, :read).is_signed() {
    fail calls.invalid("This book has gone to {access.borrower(user, loan).name}, and isn't back.")
  }
}

// Returns the new check's number. It starts from the last one's findings, so that an old flaw that
// nobody marks again isn't reported as mended.
pub fn add_next(edit db: State, edit tx: Tx, user: User, book_id: Str) -> Int {
  count = access.check_count(db, user, book_id)
  var findings = Findings {}
  if count > 0 {
    last = access.check(db, user, (book_id, count), :read)
    if not last.is_signed() {
      fail calls.invalid("{account.name_of(db, last.checker_id)} is already checking this book.")
    }

    if access.find_loan(db, user, (book_id, count))?.is_sold == true {
      fail calls.invalid("This book has been sold.")
    }

    findings = last.inspection.findings
  }

  begun = Check {
    id: tx.new_id(),
    checker_id: user.id,
    begun_at: tx.now,
    inspection: Inspection { findings },
    corrections_at_start: access.book(db, user, book_id).corrections,
  }

  db.checks.insert((book_id, count + 1), begun)
  count + 1
}

// The handle's check is still there, and not just another with its key.
spec fn is_there(db: State, handle: Handle) -> Bool {
  db.checks.row(handle.check_key) is some(saved) and saved.id == handle.check_id
}

// The check is theirs and unsigned, and its book has the leaf.
spec fn may_mark(db: State, user: User, key: CheckKey, leaf: Leaf) -> Bool {
  db.checks.row(key) is some(saved)
    and saved.checker_id == user.id
    and saved.sign_off is none
    and db.books.row(key.0) is some(book)
    and collation.is_in_book(leaf, book.gatherings)
}

spec fn recorded(db: State, handle: Handle) -> Inspection {
  db.checks.row(handle.check_key)?.inspection else Inspection {}
}

spec fn hidden_in(db: State, handle: Handle) -> HiddenMarks {
  db.checks.row(handle.check_key)?.hidden else HiddenMarks {}
}

spec fn if_present(db: State, handle: Handle, leaf: Leaf) -> Condition {
  recorded(db, handle).findings.if_present(hidden_in(db, handle), leaf)
}

// The leaf now has this finding, and every other leaf has the one that it had.
spec fn sets_only(was: Findings, now: Findings, leaf: Leaf, finding: Finding) -> Bool {
  now.at(leaf) == finding and every other: Leaf { other == leaf or now.at(other) == was.at(other) }
}

type Part = marks | notes | examined | remarks

// No other check has changed, and nor has any other part of this one's inspection.
spec fn edits_only(before: State, after: State, handle: Handle, part: Part) -> Bool {
  (was, now) = (recorded(before, handle), recorded(after, handle))
  after.checks.differs_only_at(before.checks, handle.check_key)
    and (now == was or is_there(before, handle))
    and (part is :marks | :notes or now.findings == was.findings)
    and (part == :marks or hidden_in(after, handle) == hidden_in(before, handle))
    and (part == :examined or now.examined == was.examined)
    and (part == :remarks or now.remarks == was.remarks)
}

export mutation mark(
  user: User,
  edit db: State,
  handle: Handle,
  leaf: Leaf,
  flaw: Flaw,
  is_on: Bool,
) {
  spec was = recorded(old db, handle).findings
  spec condition = if was.at(leaf).condition.has(flaw) == is_on {
    was.at(leaf).condition
  } else {
    if_present(old db, handle, leaf).marked(flaw, is_on)
  }

  claim succeeds == (is_there(old db, handle) and may_mark(old db, user, handle.check_key, leaf))
  claim if succeeds {
    sets_only(was, recorded(db, handle).findings, leaf, Finding { ..was.at(leaf), condition })
  }

  // No leaf loses or gains a mark that wasn't pressed, even while Missing hides it.
  claim every other: Leaf {
    every kept: Flaw {
      (other == leaf and kept == flaw and was.at(leaf).condition.has(flaw) != is_on)
        or if_present(db, handle, other).has(kept) == if_present(old db, handle, other).has(kept)
    }
  }

  claim edits_only(old db, db, handle, :marks)

  var saved = access.check_to_mark(db, user, handle)
  require_leaf(db, user, handle.check_key.0, leaf)
  saved.inspection.findings.mark(edit saved.hidden, leaf, flaw, is_on)
  save_edit(edit db, handle, saved)
}

export mutation annotate(
  user: User,
  edit db: State,
  handle: Handle,
  leaf: Leaf,
  typed: Edit<Note>,
) -> Note {
  spec was = recorded(old db, handle).findings
  claim if succeeds {
    sets_only(was, recorded(db, handle).findings, leaf, Finding { ..was.at(leaf), note: result })
  }

  claim edits_only(old db, db, handle, :notes)

  var saved = access.check_to_mark(db, user, handle)
  require_leaf(db, user, handle.check_key.0, leaf)
  finding = saved.inspection.findings.at(leaf)
  note = typed.over(finding.note)
  saved.inspection.findings.set(leaf, Finding { ..finding, note })
  save_edit(edit db, handle, saved)
  note
}

export mutation set_examined(
  user: User,
  edit db: State,
  handle: Handle,
  signature: Signature,
  is_examined: Bool,
) {
  spec was = recorded(old db, handle).examined
  claim if succeeds {
    every other: Signature {
      recorded(db, handle).examined.has(other)
        == if other == signature { is_examined } else { was.has(other) }
    }
  }

  claim edits_only(old db, db, handle, :examined)

  var saved = access.check_to_mark(db, user, handle)
  if not access.book(db, user, handle.check_key.0).gatherings.any(it => it.signature == signature) {
    fail calls.invalid("This book has no gathering {signature}.")
  }

  saved.inspection.set_examined(signature, is_examined)
  save_edit(edit db, handle, saved)
}

export mutation remark(
  user: User,
  edit db: State,
  handle: Handle,
  typed: Edit<Remarks>,
) -> Remarks {
  claim if succeeds { recorded(db, handle).remarks == result }
  claim edits_only(old db, db, handle, :remarks)

  var saved = access.check_to_mark(db, user, handle)
  saved.inspection.remarks = typed.over(saved.inspection.remarks)
  save_edit(edit db, handle, saved)
  saved.inspection.remarks
}

fn save_edit(edit db: State, handle: Handle, edited: Check) {
  // No edit lands in a check that has replaced the one that it was meant for.
  proved require is_there(db, handle)

  db.checks.put(handle.check_key, Check { ..edited, edits: edited.edits + 1 })
}

spec fn is_current(db: State, revision: Revision) -> Bool {
  is_there(db, revision.handle)
    and db.checks.row(revision.handle.check_key)?.edits == revision.edits
    and db.books.row(revision.handle.check_key.0)?.corrections == revision.corrections
}

export mutation sign(user: User, edit db: State, edit tx: Tx, seen: Seen<Revision>) {
  claim if succeeds { is_current(old db, seen.value) }
  claim if succeeds {
    db.checks.row(seen.value.handle.check_key)?.sign_off?.at == some(tx.now)
  }

  claim if succeeds {
    db.checks.differs_only_at(old db.checks, seen.value.handle.check_key)
  }

  key = seen.value.handle.check_key
  saved = access.check(db, user, key, :mark)
  seen.check_unchanged(revision_of(db, user, key, saved))
  db.checks.put(key, signed(db, user, access.book(db, user, key.0), saved, tx.now))
}

fn signed(db: State, user: User, book: Book, draft: Check, at: Moment) -> Check {
  if draft.inspection.unexamined(book.gatherings).first() is some(skipped) {
    fail calls.invalid("Gathering {skipped.signature} hasn't been examined yet.")
  }

  Details { title, stock_number, .. } = book.details
  name = account.name_of(db, user.id)
  Check {
    ..draft,
    hidden: HiddenMarks {},
    sign_off: SignOff { name, at, title, stock_number, corrections: book.corrections },
  }
}

export mutation discard(user: User, edit db: State, seen: Seen<Revision>) {
  claim if succeeds { is_current(old db, seen.value) }

  key = seen.value.handle.check_key
  saved = access.check(db, user, key, :discard)
  seen.check_unchanged(revision_of(db, user, key, saved))
  db.checks.remove(key)
  db.loans.remove(key)
}

fn require_leaf(db: State, user: User, book_id: Str, leaf: Leaf) {
  if not access.book(db, user, book_id).has(leaf) {
    fail calls.invalid("This book has no leaf {leaf.name()}.")
  }
}
