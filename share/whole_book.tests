// Compares whole books with a plain model of the rules in README.md and NOTES.md, which only knows
// leaves by name.
import ./collation { Collation }
import ./comparison
import ./condition { Condition, Findings }
import ./formula
import ./plates

// One position in a gathering as it was folded.
data Position { is_cut: Bool, is_cancel: Bool, inserts: u8, plates_before: u8, plates_after: u8 }
type Positions = List<Position> where it.size <= 6
type Sheets = List<Positions> where it.size <= 4

// `held_by` is the name of the leaf whose loss endangers this one, or is empty.
data Row { name: Text, held_by: Text = "" }

data PlainBook { formula: Text = "", plates: List<Text> = [], rows: List<Row> = [] }

fn PlainBook.add_plates(edit self, count: Int, place: Str, held_by: Str) {
  for _ in 0..count {
    @plates.push("{place}: Map")
    @rows.push(Row { name: "Plate {@plates.size}", held_by })
  }
}

fn PlainBook.add_gathering(edit self, signature: Str, drawn: [Position]) {
  positions = if drawn.size == 1 { drawn } else { drawn[..drawn.size / 2 * 2] }
  if positions.all(it => it.is_cut) { return }
  var changes = List<Text>()
  for i, it in positions {
    (name, opposite) = ("{signature}{i + 1}", positions.size - 1 - i)
    if it.is_cut {
      changes.push("-{name}")
      continue
    }

    if it.is_cancel { changes.push("+-{name}") }
    if it.inserts % 3 > 0 { changes.push("{name}+{it.inserts % 3}") }
    has_partner = opposite != i and not positions[opposite].is_cut
    @add_plates(it.plates_before % 3, "before {name}", name)
    @rows.push(Row { name, held_by: if has_partner { "{signature}{opposite + 1}" } else { "" } })
    @add_plates(it.plates_after % 3, "after {name}", name)
    for n in 1..=it.inserts % 3 { @rows.push(Row { name: "{name}+{n}", held_by: name }) }
  }

  @formula.add(" {signature}{positions.size}")
  if not changes.is_empty() { @formula.add(" ({changes.reversed().join(", ")})") }
}

fn plain_book(sheets: Sheets, plates_at_end: Int) -> PlainBook {
  var book = PlainBook { formula: "π1", rows: [Row { name: "π1" }] }
  for i, positions in sheets { book.add_gathering(["A", "(b)", "2C", "*"][i], positions) }
  book.add_plates(plates_at_end, "at end", "")
  book
}

// The marks are dealt to the rows in turn.
fn dealt(marks: [Condition], row: Int) -> Condition {
  if marks.is_empty() { :sound } else { marks[row % marks.size] }
}

fn findings_with(gatherings: Collation, marks: [Condition]) -> Findings {
  var findings = Findings {}
  for i, leaf in collation.leaves(gatherings) { findings.set_condition(leaf, dealt(marks, i)) }
  findings
}

test "a book's rows, what's endangered and what's worse are as the plain rules say" (
  sheets: Sheets,
  at_end: u8,
  marks: List<Condition>,
) {
  plain = plain_book(sheets, at_end % 3)
  book = plates.bind(plain.plates.reversed().join("\n"), formula.parse(plain.formula))
  expect collation.leaves(book).map(leaf => leaf.name()) == plain.rows.map(row => copy row.name)
  expect collation.leaf_count(book) == plain.rows.size - plain.plates.size
  expect plates.bind(plates.write(book), formula.parse(formula.write(book))) == book

  var away = Set<Text>(), flawed = List<Text>()
  for i, row in plain.rows {
    if dealt(marks, i) is not :sound | :stained { away.add(row.name) }
    if dealt(marks, i) != :sound { flawed.push(row.name) }
  }

  found = findings_with(book, marks)
  at_risk = plain.rows.filter(row => away.has(row.held_by) and not away.has(row.name))
  expect found.endangered(book).map(leaf => leaf.name()) == at_risk.map(row => copy row.name)
  worse = comparison.changes(book, Findings {}, found).filter(it => it.verdict() == :worse)
  expect worse.map(change => change.leaf.name()) == flawed
}
