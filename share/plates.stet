// Reads and writes a book's plates, which are typed one to a line, as in "after C4: Map of Kent".
import unicode
import ./collation { Caption, Collation, Gathering, LeafNumber, Plate, Side, max_plates }
import ./leaf_changes
import ./notation { Mistake }

// `position` is that of the plate's gathering.
data Placing { position: Int, side: Side, beside: LeafNumber, caption: Caption }

// Returns the formula's gatherings, with the plates in them.
pub fn bind(typed: Str, take gatherings: Collation) -> Collation {
  var listed = List<Placing>()

  // A browser's field would show a lone carriage return as a new line.
  text = typed.replace("\r\n", "\n").replace("\r", "\n")
  for index, untrimmed in text.lines() {
    line = unicode.trim(untrimmed)
    if line.is_empty() { continue }
    if listed.size == max_plates {
      fail mistake(index, line, "is one too many. A book can have up to {max_plates} plates")
    }

    listed.push(parse_line(index, line, gatherings))
  }

  // The sort is stable, so plates in one place keep their typed order.
  listed.sort_by(it => (it.position, it.beside, Int(it.side)))
  var bound: List<Gathering> = gatherings
  for index, Placing { position, side, beside, caption } in listed {
    bound[position].plates.push(Plate { number: index + 1, side, beside, caption })
  }

  bound
}

fn parse_line(index: Int, line: Str, gatherings: Collation) -> Placing {
  form = "isn't in a form such as “before A1: Portrait”, “after C4: Map” or “at end: Table”"
  (place, some(rest)) = line.cut(':') else fail mistake(index, line, form)
  caption = Caption.of(Text(unicode.trim(rest)))
    else fail mistake(index, line, "needs a caption of 1 to 100 characters")

  spaced = place.replace("\u{a0}", " ")
  (side, name): (Side, Str) = match spaced.words().list() {
    ["before", leaf] => (:before, leaf)
    ["after", leaf] => (:after, leaf)
    ["at", "end"] => {
      position = gatherings.size - 1
      return Placing { position, side: :at_end, beside: gatherings[position].size, caption }
    }
    else => fail mistake(index, line, form)
  }

  if name.has('+') {
    fail mistake(index, line, "names an insert. A plate goes beside a leaf of the gathering")
  }

  (position, beside) = leaf_changes.locate(name, gatherings)
    else fail mistake(index, line, "names a leaf that isn't in the book")
  if gatherings[position].is_stub(gatherings[position].leaf(beside)) {
    fail mistake(index, line, "names a stub")
  }

  Placing { position, side, beside, caption }
}

fn mistake(index: Int, line: Str, reason: Str) -> Mistake {
  Mistake { message: "Line {index + 1}, “{line}”, {reason}." }
}

pub fn write(gatherings: [Gathering]) -> Text {
  lines = gatherings.flat_map(gathering => gathering.plates.map(plate => {
    leaf = if plate.side == :at_end { "" } else { " {gathering.signature}{plate.beside}" }
    "{plate.side.words}{leaf}: {plate.caption}"
  }))

  lines.join("\n")
}
