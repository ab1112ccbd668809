import ./formula

pub const kent_formula = "π1 A-D8 (D4+2, -A1, ±C3)"

pub const kent_plates = """
  after D4: Map of Kent
  at end: Table of tides
  before π1: Portrait
  after B2: View of Dover
  """

pub fn kent() -> Collation { bound(kent_formula, kent_plates) }

fn bound(typed_formula: Str, typed: Str) -> Collation { bind(typed, formula.parse(typed_formula)) }

fn rows(gathering: Gathering) -> Text { gathering.leaves().map(leaf => leaf.name()).join(", ") }

fn mistake_in(typed: Str, typed_formula: Str = "A8(-A1, A4+1)") -> Text {
  _ = bound(typed_formula, typed) catch found { return found.message }
  ""
}

test "plates are numbered in the book's order, and lie ahead of any inserts" {
  book = kent()
  expect formula.write(book) == "π1 A⁸(-A1) B⁸ C⁸(±C3) D⁸(D4+2)"
    and collation.leaf_count(book) == 34
  expect write(book).lines() == [
    "before π1: Portrait",
    "after B2: View of Dover",
    "after D4: Map of Kent",
    "at end: Table of tides",
  ]
  expect rows(book[0]) == "Plate 1, π1"
  expect rows(book[4]) == "D1, D2, D3, D4, Plate 3, D4+1, D4+2, D5, D6, D7, D8, Plate 4"
  expect [4, 1].map(number => book[4].partner(book[4].leaf(number))?.name() else "") == ["D5", "D8"]
  expect bound(formula.write(book), write(book)) == book
}

test "plates in one place keep their typed order" {
  typed = "at end: Z\nbefore A2: Y\nafter A2: X\nafter A1: W\nat end: A\nbefore A2: Y\nafter A1: B"
  book = bound("A2(A1+1, A2+1)", typed)
  expect book[0].plates.map(plate => copy plate.caption).join("") == "WBYYXZA"
  expect rows(book[0])
    == "A1, Plate 1, Plate 2, A1+1, Plate 3, Plate 4, A2, Plate 5, A2+1, Plate 6, Plate 7"
}

test "plates don't break up a range, and can close a gathering that ends in a stub" {
  expect formula.write(bound("A-C2", "after B1: Map")) == "A–C²"
  expect rows(bound("A2(-A2)", "at end: Map")[0]) == "A1, Plate 1"
}

test "blank lines and spaces are skipped, and a caption can have a colon" {
  typed = "\n \t\r\n  after\u{a0} A2 :  Kent: the coast \r\u{a0}\n"
  expect write(bound("A8(-A1, A4+1)", typed)) == "after A2: Kent: the coast"
  expect bound("A8", each("", "\n\n")) == formula.parse("A8")
}

test "a line that's wrong is named" {
  expect mistake_in("before A1: Map") == "Line 1, “before A1: Map”, names a stub."
  expect mistake_in("after A4+1: Map").starts_with("Line 1, “after A4+1: Map”, names an insert.")
  expect mistake_in("at end: Table\r\n\r\nafter B1: Map")
    == "Line 3, “after B1: Map”, names a leaf that isn't in the book."
  expect mistake_in("after A2:") == "Line 1, “after A2:”, needs a caption of 1 to 100 characters."
  line =
    each("Map", "after A2 Map", "after: Map", "facing A2: Map", "at end A2: Map", "After A2: Map")
  expect mistake_in(line).starts_with("Line 1, “{line}”, isn't in a form such as")
}

test "a book has up to 500 plates, with up to 100 characters in each caption" {
  longest = "at end: {"𝔞".repeat(100)}"
  expect mistake_in("{longest}\n\n".repeat(500)) == ""
  expect mistake_in("{longest}a").contains("needs a caption")
  expect mistake_in("at end: Map\n".repeat(501))
    == "Line 501, “at end: Map”, is one too many. A book can have up to 500 plates."
}

test "any plates that are accepted read back the same" (text: Text) {
  book = bound("A2", each("", "after ", "before A2:") + text) catch _ { return }
  expect bound("A2", write(book)) == book
}
