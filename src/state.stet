// What the server saves, and the rules that it follows. Rows are held in memory, and each change is
// synced to a log on disk before the reply is sent.
import time
import unicode
import server/members
import server/private_rows { Private }
import server/saved_state
import server/store
import ../share/collation { Collation, Leaf }
import ../share/condition { HiddenMarks }
import ../share/corrections { LastCorrected }
import ../share/inspection { Inspection }
import ./account_rules
import ./book_rules
import ./check_rules
import ./loan_rules
import ./roles { Role }

// A form shows the message that follows each `where`.
pub type UserName = Text
  where not it.is_blank() and it.char_count() <= 100, "Enter a name of up to 100 characters."

pub type StockNumber = Text
  where not it.is_blank() and it.char_count() <= 20, "Enter a stock number of up to 20 characters."

pub type Title = Text
  where not it.is_blank() and it.char_count() <= 200, "Enter a title of up to 200 characters."

pub type Line = Text where it.char_count() <= 200, "Keep this to 200 characters."
pub type Paragraph = Text where it.char_count() <= 2_000, "Keep this to 2,000 characters."

pub data Details {
  stock_number: StockNumber,
  title: Title,
  author: Line = "",
  imprint: Line = "",
  description: Paragraph = "",
}

// This isn't unique, since some accounts shared a name before that was refused.
pub data NameIndexes { name: store.Index<Text> }

pub NameIndexes is store.Indexes<Text, UserName> {
  fn add_keys(edit self, _id: Text, name: UserName) { @name.add(unicode.name_key(name)) }
}

// captions.stet says how `corrections` and `last_corrected` keep track of its captions.
pub data Book {
  details: Details,
  gatherings: Collation,
  corrections: Int = 0,
  last_corrected: LastCorrected = LastCorrected {},
}

pub fn Book.has(self, leaf: Leaf) -> Bool { @gatherings.any(gathering => gathering.has(leaf)) }

pub data BookIndexes { stock_number: store.Index<Text> }

pub BookIndexes is store.Indexes<Text, Book> {
  fn add_keys(edit self, _id: Text, book: Book) {
    @stock_number.add_unique(unicode.name_key(book.details.stock_number))
  }
}

// A book's gatherings before a correction of its captions. They're kept for its signed checks.
pub data Superseded { gatherings: Collation }

// A book's id, and the check's place among that book's, counting from 1.
pub type CheckKey = (Text, Int)

// This has its own copies of the names, so that correcting one doesn't change what was signed.
// `corrections` stands for the captions (captions.stet).
pub data SignOff { name: Text, at: Moment, title: Text, stock_number: Text, corrections: Int = 0 }

pub data Check {
  // Unlike its key, this is never used again. Older checks don't have one.
  id: Text = "",
  checker_id: Text,
  begun_at: Moment,
  inspection: Inspection,
  hidden: HiddenMarks = HiddenMarks {},
  edits: Int = 0,
  sign_off: SignOff? = none,

  // The book's `corrections` when this began (captions.stet). Older checks don't have one.
  corrections_at_start: Int? = none,
}

pub fn Check.is_signed(self) -> Bool { @sign_off is not none }

pub type BorrowerKind = fair | customer
pub data Borrower { kind: BorrowerKind = :fair, name: UserName }

// A dealer's customers are the secret that would hurt most to leak, so only access.stet reads them.
pub data Loan { borrower: Private<Borrower>, due: time.Date, is_sold: Bool = false }

pub type State {
  // By user id. Show these to others, and not email addresses.
  pub names: store.Table<Text, UserName, store.InMemory, NameIndexes> = store.Table(),
  pub books: store.Table<Text, Book, store.InMemory, BookIndexes> = store.Table(),  // by id
  pub checks: store.Table<CheckKey, Check> = store.Table(),

  // By the book's id, and the count of corrections that it had then.
  pub superseded: store.Table<(Text, Int), Superseded> = store.Table(),

  // A loan has the key of its outgoing check, and the book's next check is its return.
  pub loans: store.Table<CheckKey, Loan> = store.Table(),

  // Who last sent each unaccepted invitation, by the invited account's id. Older ones aren't here.
  pub inviters: store.Table<Text, Text> = store.Table(),
}

pub State is store.Tables

pub const database = saved_state.Database<State>.new()

// Users sign in with an email address that they've shown is theirs. Their session is in a cookie.
pub const store_options: saved_state.Options = saved_state.Options {
  members: members.Options {
    token_transport: :cookie,
    names: :confirmed_emails,
    // So that a cataloger who leaves can be removed by another.
    top_role: Role.cataloger.rank(),
  },
}

pub State is saved_state.Stored {
  keeps_members = true
  keeps_jobs = true
  staff_role = Role.cataloger.rank()  // The lowest rank for an export that takes `Staff`.

  // This runs after every change, and if a rule is broken, nothing is saved. Each `proved require`
  // proves that no call can break the rule above it, and only works in this function.
  fn rules(before: State, after: State, edit tx: saved_state.Tx) {
    // A new table won't compile until it's listed here.
    State { names: _, books: _, checks: _, superseded: _, loans: _, inviters: _ } = after

    // ## Accounts

    var holds = account_rules.only_a_cataloger_renames(before, after, tx)
    var is_kept = tx.keeps_rule("only a cataloger can change a name", holds)
    proved require is_kept

    holds = account_rules.new_names_are_free(before, after)
    is_kept = tx.keeps_rule("no account is given a name that another has", holds)
    proved require is_kept

    // The accounts are the library's, so this looks at every invitation, and isn't proved.
    holds = account_rules.inviters_are_catalogers(after, tx)
    tx.guard_rule("an open invitation's sender is still a cataloger", holds)

    // ## Books and their captions

    holds = book_rules.only_a_cataloger_edits(before, after, tx)
    is_kept = tx.keeps_rule("only a cataloger can enter, edit or remove a book", holds)
    proved require is_kept

    holds = book_rules.new_stock_numbers_are_free(before, after)
    is_kept = tx.keeps_rule("no two books have the same stock number", holds)
    proved require is_kept

    holds = book_rules.keeps_checked_gatherings(before, after)
    is_kept = tx.keeps_rule("a checked book keeps its gatherings", holds)
    proved require is_kept

    holds = book_rules.records_corrections(before, after)
    is_kept = tx.keeps_rule("a correction leaves the signed captions on record", holds)
    proved require is_kept

    holds = book_rules.supersedes_only_the_present(before, after)
    is_kept = tx.keeps_rule("superseded captions stay as they were", holds)
    proved require is_kept

    // This is the harm that those two rules are there to prevent.
    if not tx.skips_proof {
      proved require book_rules.keeps_what_is_on_record(before, after)
    }

    // ## Checks

    holds = check_rules.keeps_signed_checks(before, after)
    is_kept = tx.keeps_rule("a signed check never changes", holds)
    proved require is_kept

    holds = check_rules.only_its_checker_edits(before, after, tx)
    is_kept = tx.keeps_rule("a check is the work of whoever began it", holds)
    proved require is_kept

    holds = check_rules.begins_after_a_signed_check(before, after)
    is_kept = tx.keeps_rule("a check only begins once the last one is signed", holds)
    proved require is_kept

    holds = check_rules.keeps_corrections_at_start(before, after)
    is_kept = tx.keeps_rule("a check keeps the count of corrections that it began with", holds)
    proved require is_kept

    holds = check_rules.counts_each_edit(before, after)
    is_kept = tx.keeps_rule("an edited check gets a new revision", holds)
    proved require is_kept

    holds = check_rules.signing_keeps_the_inspection(before, after)
    is_kept = tx.keeps_rule("a check is signed as it stood", holds)
    proved require is_kept

    holds = check_rules.signs_with_present_details(before, after)
    is_kept = tx.keeps_rule("a sign-off names the checker and the book", holds)
    proved require is_kept

    holds = check_rules.signs_only_when_all_examined(before, after)
    is_kept = tx.keeps_rule("a signed check covers every gathering", holds)
    proved require is_kept

    // A check keeps its earlier marks, so this rests on what `invariants` says of those.
    real_leaves = check_rules.saves_only_real_marks(before, after)
    tx.guard_rule("a check only marks leaves that the book has", real_leaves)
    if not tx.skips_proof {
      proved require if before.is_valid() { real_leaves }
    }

    holds = check_rules.begins_with_the_last_findings(before, after)
    is_kept = tx.keeps_rule("a new check starts from the last one's findings", holds)
    proved require is_kept

    holds = check_rules.hides_marks_only_while_under_way(before, after)
    is_kept = tx.keeps_rule("a check begins and is signed with no hidden marks", holds)
    proved require is_kept

    // ## Loans and sales

    holds = loan_rules.keeps_signed_borrowers(before, after)
    is_kept = tx.keeps_rule("a signed check keeps its borrower", holds)
    proved require is_kept

    holds = loan_rules.no_return_check_begins_a_loan(before, after)
    is_kept = tx.keeps_rule("a book is checked back in before it's lent again", holds)
    proved require is_kept

    holds = loan_rules.each_has_its_outgoing_check(before, after)
    is_kept = tx.keeps_rule("every loan has an outgoing check", holds)
    proved require is_kept

    holds = loan_rules.only_a_cataloger_sells(before, after, tx)
    is_kept = tx.keeps_rule("only a cataloger records or undoes a sale", holds)
    proved require is_kept

    holds = loan_rules.sells_only_while_out(before, after)
    is_kept = tx.keeps_rule("a book is only sold while it's out", holds)
    proved require is_kept

    holds = loan_rules.no_check_follows_a_sale(before, after)
    is_kept = tx.keeps_rule("a sold book isn't checked again", holds)
    proved require is_kept

    holds = loan_rules.keeps_returned_loans(before, after)
    is_kept = tx.keeps_rule("a loan never changes once the book is back", holds)
    proved require is_kept
  }

  // A start tests these too, on rows that another release may have saved.
  fn invariants(before: State, after: State, edit report: saved_state.Checks) {
    report.guard_rule(
      "every mark is on a real leaf",
      check_rules.saves_only_real_marks(before, after),
    )
    report.guard_rule(
      "no marked leaf is taken away",
      book_rules.keeps_checked_gatherings(before, after),
    )
    proved require if before.is_valid() and report.have_passed() { after.is_valid() }
  }
}

// Every check is of a book in the register, and only marks leaves that the book has.
spec fn State.is_valid(self) -> Bool {
  every key: CheckKey {
    if @checks.row(key) is some(saved) { check_rules.is_on_real_leaves(self, key.0, saved) }
  }
}

pub proof fn new_state_is_valid() { claim State {}.is_valid() }
