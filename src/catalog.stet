// What a cataloger does: entering a book, correcting it and removing it.
import calls { Edit, Seen }
import unicode
import server/backend { Tx, User }
import ../share/collation { Plate }
import ../share/corrections { has_plate }
import ../share/formula
import ../share/plates
import ./access
import ./captions
import ./state { Book, Details, State }

// A book as it's typed into the form.
pub data Entry { details: Details, formula: Text, plates: Text = "" }

fn Entry.new(book: Book) -> Entry {
  Entry {
    details: book.details,
    formula: formula.write(book.gatherings),
    plates: plates.write(book.gatherings),
  }
}

export query entry(user: User, db: State, id: Text) -> Entry {
  Entry(access.book_to_edit(db, user, id))
}

export mutation add(user: User, edit db: State, edit tx: Tx, typed: Entry) -> Text {
  access.require_cataloger(user)
  require_short(typed.formula)
  id = tx.new_id()
  db.books.insert(id, book_from(db, id, typed))
  id
}

export mutation update(user: User, edit db: State, id: Text, typed: Edit<Entry>) -> Entry {
  // No edit touches a mark, a note, an examined gathering or a loan.
  claim identical(db.checks, old db.checks) and identical(db.loans, old db.loans)

  // A check that's under way is told of each new caption, and no later edit takes that back.
  claim if succeeds and db.checks.count_under(id) > 0 {
    (old db).books.row(id) is some(earlier)
      and db.books.row(id) is some(later)
      and keeps_track(earlier, later)
  }

  saved = access.book_to_edit(db, user, id)
  was = Entry(saved)
  now = typed.over(was)

  // A formula can be longer as it's written than as it was typed.
  if now.formula != was.formula { require_short(now.formula) }
  Book { details, gatherings, .. } = book_from(db, id, now)
  var book = Book { ..saved, details, gatherings }
  if book.gatherings != saved.gatherings and access.check_count(db, user, id) > 0 {
    require_only_captions(saved, book)
    captions.record_correction(edit db, user, id, saved, edit book)
  }

  db.books.put(id, book)
  Entry(book)
}

// Seen from any count that a check may have begun with, a plate has been corrected since if its
// caption has just changed, or if that was so before.
spec fn keeps_track(earlier: Book, later: Book) -> Bool {
  later.corrections >= earlier.corrections and every count: Int {
    every plate: Plate {
      is_new = has_plate(later.gatherings, plate) and not has_plate(earlier.gatherings, plate)
      if count <= earlier.corrections
          and (is_new or earlier.last_corrected.is_after(plate.number, count)) {
        later.last_corrected.is_after(plate.number, count)
      }
    }
  }
}

fn require_only_captions(checked: Book, edited: Book) {
  if collation.match_but_for_captions(checked.gatherings, edited.gatherings) { return }
  if formula.write(edited.gatherings) == formula.write(checked.gatherings) {
    message = "This book has been checked, so only captions can be corrected. A plate can't be added, removed or moved."
    fail calls.invalid(message, field: "plates")
  }

  message = "This book has been checked, so its gatherings can't be altered."
  fail calls.invalid(message, field: "formula")
}

export mutation remove(user: User, edit db: State, id: Text, seen: Seen<Entry>) {
  seen.check_unchanged(Entry(access.book_to_edit(db, user, id)))
  if access.check_count(db, user, id) > 0 {
    fail calls.invalid("This book has been checked, so it stays in the register.")
  }

  db.books.remove(id)
}

fn require_short(typed: Str) {
  if typed.char_count() > 10_000 {
    fail calls.invalid("Keep the formula to 10,000 characters.", field: "formula")
  }
}

fn book_from(db: State, id: Str, typed: Entry) -> Book {
  stock_number = unicode.name_key(typed.details.stock_number)
  if db.books.find(it => it.stock_number, stock_number) is some((other_id, other))
      and other_id != id {
    message = "That stock number belongs to “{other.details.title}”."
    fail calls.invalid(message, field: "details.stock_number")
  }

  folded = formula.parse(typed.formula) catch mistake {
    fail calls.invalid(mistake.message, field: "formula")
  }

  gatherings = plates.bind(typed.plates, folded) catch mistake {
    fail calls.invalid(mistake.message, field: "plates")
  }

  Book { details: typed.details, gatherings }
}
