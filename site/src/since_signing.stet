// Says how a book's entry has changed since one of its checks was signed.
import ../../share/corrections
import ../../src/books { BookView }
import ../../src/checks { CheckView }
import ./wording

// Goes with every signature, since a signed check keeps its title, stock number and captions.
pub view EditedSinceSigning(book: BookView, shown: CheckView) {
  signed = shown.summary.sign_off else return

  if (signed.title, signed.stock_number) != (book.details.title, book.details.stock_number) {
    <small class="muted">
      "The book was then entered as “{signed.title}”, {signed.stock_number}."
    </small>
  }
  if shown.as_signed is some(as_signed) {
    corrected = corrections.recaptioned(as_signed, book.gatherings)
    if not corrected.is_empty() {
      <small class="muted">
        "Captions are given as they were signed. Corrected since: {wording.some_plates(corrected)}."
      </small>
    }
  }
}
