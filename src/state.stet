// What the server saves, and the rules that it follows. Rows are held in memory, and each change is
// synced to a log on disk before the reply is sent.
import time
import unicode
import server/members
import server/private_rows { Private }
import server/saved_state
import server/store
import ../share/collation { Collation, Leaf }
import ../share/condition { HiddenMarks }
import ../share/corrections { LastCorrected }
import ../share/inspection { Inspection }
import ./check_rules
import ./roles { Role }

// A form shows the message that follows each `where`.
pub type UserName = Text
  where not it.is_blank() and it.char_count() <= 100, "Enter a name of up to 100 characters."

pub type StockNumber = Text
  where not it.is_blank() and it.char_count() <= 20, "Enter a stock number of up to 20 characters."

pub type Title = Text
  where not it.is_blank() and it.char_count() <= 200, "Enter a title of up to 200 characters."

pub type Line = Text where it.char_count() <= 200, "Keep this to 200 characters."
pub type Paragraph = Text where it.char_count() <= 2_000, "Keep this to 2,000 characters."

pub data Details {
  stock_number: StockNumber,
  title: Title,
  author: Line = "",
  imprint: Line = "",
  description: Paragraph = "",
}

// This isn't unique, since some accounts shared a name before that was refused.
pub data NameIndexes { name: store.Index<Text> }

pub NameIndexes is store.Indexes<Text, UserName> {
  fn add_keys(edit self, _id: Text, name: UserName) { @name.add(unicode.name_key(name)) }
}

// captions.stet says how `corrections` and `last_corrected` keep track of its captions.
pub data Book {
  details: Details,
  gatherings: Collation,
  corrections: Int = 0,
  last_corrected: LastCorrected = LastCorrected {},
}

pub fn Book.has(self, leaf: Leaf) -> Bool { @gatherings.any(gathering => gathering.has(leaf)) }

pub data BookIndexes { stock_number: store.Index<Text> }

pub BookIndexes is store.Indexes<Text, Book> {
  fn add_keys(edit self, _id: Text, book: Book) {
    @stock_number.add_unique(unicode.name_key(book.details.stock_number))
  }
}

// A book's gatherings before a correction of its captions. They're kept for its signed checks.
pub data Superseded { gatherings: Collation }

// A book's id, and the check's place among that book's, counting from 1.
pub type CheckKey = (Text, Int)

// This has its own copies of the names, so that correcting one doesn't change what was signed.
// `corrections` stands for the captions (captions.stet).
pub data SignOff { name: Text, at: Moment, title: Text, stock_number: Text, corrections: Int = 0 }

pub data Check {
  // Unlike its key, this is never used again. Older checks don't have one.
  id: Text = "",
  checker_id: Text,
  begun_at: Moment,
  inspection: Inspection,
  hidden: HiddenMarks = HiddenMarks {},
  edits: Int = 0,
  sign_off: SignOff? = none,

  // The book's `corrections` when this began (captions.stet). Older checks don't have one.
  corrections_at_start: Int? = none,
}

pub fn Check.is_signed(self) -> Bool { @sign_off is not none }

pub type BorrowerKind = fair | customer
pub data Borrower { kind: BorrowerKind = :fair, name: UserName }

// A dealer's customers are the secret that would hurt most to leak, so only access.stet reads them.
pub data Loan { borrower: Private<Borrower>, due: time.Date, is_sold: Bool = false }

pub type State {
  // By user id. Show these to others, and not email addresses.
  pub names: store.Table<Text, UserName, store.InMemory, NameIndexes> = store.Table(),
  pub books: store.Table<Text, Book, store.InMemory, BookIndexes> = store.Table(),  // by id
  pub checks: store.Table<CheckKey, Check> = store.Table(),

  // By the book's id, and the count of corrections that it had then.
  pub superseded: store.Table<(Text, Int), Superseded> = store.Table(),

  // A loan has the key of its outgoing check, and the book's next check is its return.
  pub loans: store.Table<CheckKey, Loan> = store.Table(),

  // Who last sent each unaccepted invitation, by the invited account's id. Older ones aren't here.
  pub inviters: store.Table<Text, Text> = store.Table(),
}

pub State is store.Tables

pub const database = saved_state.Database<State>.new()

// Users sign in with an email address that they've shown is theirs. Their session is in a cookie.
pub const store_options: saved_state.Options = saved_state.Options {
  members: members.Options {
    token_transport: :cookie,
    names: :confirmed_emails,
    // So that a cataloger who leaves can be removed by another.
    top_role: Role.cataloger.rank(),
  },
}

pub State is saved_state.Stored {
  keeps_members = true
  keeps_jobs = true
  staff_role = Role.cataloger.rank()  // The lowest rank for an export that takes `Staff`.

  // This runs after every change, and if a rule is broken, nothing is saved.
  fn rules(before: State, after: State, edit tx: saved_state.Tx) {
    // A new table won't compile until it's listed here.
    State { names, books, checks, superseded: _, loans, inviters } = after
    is_cataloger = roles.is_cataloger(tx.role)

    is_joining = names.all_changes(before.names, (id, was, _) => was is none and id == tx.user_id)
    kept_names = tx.keeps_rule("only a cataloger can change a name", is_joining or is_cataloger)
    proved require kept_names

    was_free = names.all_new_values(
      before.names,
      name => unicode.name_key(name),
      name => names.count_by(it => it.name, name) <= 1,
    )

    kept_apart = tx.keeps_rule("no account is given a name that another has", was_free)
    proved require kept_apart

    // The accounts are the library's, so this looks at every invitation, and isn't proved.
    still_there = inviters.all().values().all(id => is_active_cataloger(tx.members.get(id)))
    tx.guard_rule("an open invitation's sender is still a cataloger", still_there)

    by_cataloger = books.all_changes(before.books, (_, _, _) => is_cataloger)
    kept_books = tx.keeps_rule("only a cataloger can enter, edit or remove a book", by_cataloger)
    proved require kept_books

    used_once = books.all_new_values(
      before.books,
      book => unicode.name_key(book.details.stock_number),
      number => books.count_by(it => it.stock_number, number) <= 1,
    )

    kept_numbers = tx.keeps_rule("no two books have the same stock number", used_once)
    proved require kept_numbers

    same_if_checked = check_rules.keeps_checked_gatherings(before, after)
    kept_gatherings = tx.keeps_rule("a checked book keeps its gatherings", same_if_checked)
    proved require kept_gatherings

    on_record = check_rules.records_corrections(before, after)
    kept_captions = tx.keeps_rule("a correction leaves the signed captions on record", on_record)
    proved require kept_captions

    as_they_were = check_rules.supersedes_only_the_present(before, after)
    kept_superseded = tx.keeps_rule("superseded captions stay as they were", as_they_were)
    proved require kept_superseded

    // This is the harm that those two rules are there to prevent.
    if not tx.skips_proof {
      proved require check_rules.keeps_what_is_on_record(before, after)
    }

    only_unsigned = checks.all_old_rows(before.checks, was => was.sign_off is none)
    kept_signed = tx.keeps_rule("a signed check never changes", only_unsigned)
    proved require kept_signed

    by_checker = checks.all_changes(before.checks, (_, was, now) => {
      check_rules.is_by_its_checker(tx.user_id, is_cataloger, was, now)
    })

    kept_checker = tx.keeps_rule("a check is the work of whoever began it", by_checker)
    proved require kept_checker

    in_order = checks.all_changes(before.checks, (key, was, _) => {
      was is not none or check_rules.follows_a_signed_check(after, key)
    })

    kept_order = tx.keeps_rule("a check only begins once the last one is signed", in_order)
    proved require kept_order

    dated = checks.all_changes(before.checks, (key, was, now) => {
      now is not some(saved) or check_rules.has_its_starting_count(after, key.0, was, saved)
    })

    kept_start = tx.keeps_rule("a check keeps the count of corrections that it began with", dated)
    proved require kept_start

    revised = checks.all_changes(before.checks, (_, was, now) => {
      was is not some(draft) or now is not some(saved) or check_rules.counts_its_edit(draft, saved)
    })

    kept_revisions = tx.keeps_rule("an edited check gets a new revision", revised)
    proved require kept_revisions

    as_it_stood = checks.all_changes(before.checks, (_, was, now) => {
      now?.sign_off is none or now?.inspection == was?.inspection
    })

    kept_as_it_stood = tx.keeps_rule("a check is signed as it stood", as_it_stood)
    proved require kept_as_it_stood

    true_names = checks.all_changes(before.checks, (key, _, now) => {
      now is not some(saved) or check_rules.has_true_names_if_signed(after, key.0, saved)
    })

    kept_true_names = tx.keeps_rule("a sign-off names the checker and the book", true_names)
    proved require kept_true_names

    complete = checks.all_changes(before.checks, (key, _, now) => {
      now is not some(saved) or check_rules.is_complete_if_signed(after, key.0, saved)
    })

    kept_complete = tx.keeps_rule("a signed check covers every gathering", complete)
    proved require kept_complete

    // A check keeps its earlier marks, so this rests on what `invariants` says of those.
    real_leaves = check_rules.saves_only_real_marks(before, after)
    tx.guard_rule("a check only marks leaves that the book has", real_leaves)
    if not tx.skips_proof {
      proved require if before.is_valid() { real_leaves }
    }

    carried_over = checks.all_changes(before.checks, (key, was, now) => {
      was is not none or now?.inspection == check_rules.starting_point(after, key)
    })

    kept_findings = tx.keeps_rule("a new check starts from the last one's findings", carried_over)
    proved require kept_findings

    only_in_drafts = checks.all_changes(before.checks, (_, was, now) => {
      now is not some(saved)
        or saved.hidden.by_leaf.is_empty()
        or (was is not none and not saved.is_signed())
    })

    kept_hidden = tx.keeps_rule("a check begins and is signed with no hidden marks", only_in_drafts)
    proved require kept_hidden

    same_borrower = loans.all_changes(before.loans, (key, was, now) => {
      before.checks.get(key)?.sign_off is none or was?.borrower == now?.borrower
    })

    kept_borrower = tx.keeps_rule("a signed check keeps its borrower", same_borrower)
    proved require kept_borrower

    was_back = loans.all_changes(before.loans, (key, was, _) => {
      was is not none or key.1 == 1 or not loans.has((key.0, key.1 - 1))
    })

    kept_returns = tx.keeps_rule("a book is checked back in before it's lent again", was_back)
    proved require kept_returns

    has_check = loans.all_changes(before.loans, (key, _, now) => now is none or checks.has(key))
      and checks.all_changes(before.checks, (key, _, now) => now is not none or not loans.has(key))
    kept_links = tx.keeps_rule("every loan has an outgoing check", has_check)
    proved require kept_links

    no_sale = loans.all_changes(before.loans, (_, was, now) => {
      now is not some(loan) or loan.is_sold == (was?.is_sold else false)
    })

    kept_sales = tx.keeps_rule("only a cataloger records or undoes a sale", is_cataloger or no_sale)
    proved require kept_sales

    while_out = loans.all_changes(before.loans, (key, was, now) => {
      now?.is_sold != true or was?.is_sold == true or check_rules.is_out(after, key)
    })

    kept_while_out = tx.keeps_rule("a book is only sold while it's out", while_out)
    proved require kept_while_out

    unsold = checks.all_changes(before.checks, (key, was, _) => {
      was is not none or key.1 == 1 or loans.get((key.0, key.1 - 1))?.is_sold != true
    })

    kept_unsold = tx.keeps_rule("a sold book isn't checked again", unsold)
    proved require kept_unsold

    still_open =
      loans.all_changes(before.loans, (key, _, _) => not check_rules.is_back(before, key))
    kept_closed = tx.keeps_rule("a loan never changes once the book is back", still_open)
    proved require kept_closed
  }

  // A start tests these too, on rows that another release may have saved.
  fn invariants(before: State, after: State, edit report: saved_state.Checks) {
    report.guard_rule(
      "every mark is on a real leaf",
      check_rules.saves_only_real_marks(before, after),
    )
    report.guard_rule(
      "no marked leaf is taken away",
      check_rules.keeps_checked_gatherings(before, after),
    )
    proved require if before.is_valid() and report.have_passed() { after.is_valid() }
  }
}

fn is_active_cataloger(found: members.Member?) -> Bool {
  found is some(member) and roles.is_cataloger(member.role) and not member.disabled
}

// Every check is of a book in the register, and only marks leaves that the book has.
spec fn State.is_valid(self) -> Bool {
  every key: CheckKey {
    if @checks.row(key) is some(saved) { check_rules.is_on_real_leaves(self, key.0, saved) }
  }
}

pub proof fn new_state_is_valid() { claim State {}.is_valid() }
