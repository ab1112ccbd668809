// The captions that a checker may not have seen, since they were corrected during the check.
import fields
import extra/data_table { column }
import ../../share/collation { plate_name }
import ../../src/books { BookView }
import ../../src/checks { CheckView }
import ./findings { whole_table }

data CaptionRow { plate: Text, caption: Text }

CaptionRow is fields.Fields

pub view CaptionsToReview(book: BookView, draft: CheckView) {
  live rows = book.last_corrected.since(draft.corrections_at_start, book.gatherings)
    .map(plate => CaptionRow { plate: plate_name(plate.number), caption: plate.caption })
  live columns = [
    column("plate", "Plate", sortable: false, cell_class: "leaf-name"),
    column("caption", "Caption now", sortable: false, cell_class: "wrap"),
  ]
  live table = data_table.table(@rows, row => row.plate, @columns, whole_table)

  // An older check lists every plate, unless its book has never been corrected.
  if book.corrections == 0 or @rows.is_empty() { return }
  <h3>
    if draft.corrections_at_start is none {
      "Captions that may have been corrected since this check began"
    } else {
      "Captions corrected since this check began"
    }
  </h3>
  <data_table.Table table={@table} label="Corrected captions" class="corrected"/>
}
