import ./formula
import ./plates

fn book(first: Str, second: Str) -> List<Gathering> {
  plates.bind("after A2: {first}\nat end: {second}", formula.parse("A-B4"))
}

test "a plate counts from its own last correction, and every plate from an unknown time" {
  var last = LastCorrected {}
  last.record(book("Dover", "Index"), book("Calais", "Index"), 1)
  last.record(book("Calais", "Index"), book("Calais", "Errata"), 2)
  (count, expected): (Int?, Str) =
    each((some(0), "Calais Errata"), (some(1), "Errata"), (some(2), ""), (none, "Calais Errata"))
  expect last.since(count, book("Calais", "Errata")).map(it => copy it.caption).join(" ")
    == expected
  expect LastCorrected {}.since(none, book("Dover", "Index")).size == 2
}
