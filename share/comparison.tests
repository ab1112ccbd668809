import ./condition { found, leaf_named }
import ./formula

const book = formula.parse("A4 B8")

fn verdicts(before: Findings, after: Findings) -> Text {
  changes(book, before, after).map(it => "{it.leaf.name()} {it.verdict().name}").join(", ")
}

test "only the leaves that differ are listed, in the book's order" {
  before = found([("B8", :loose), ("A1", :missing), ("B2", :stained), ("A3", :loose)])
  after = found([("B2", :stained), ("B1", :missing), ("A1", :loose), ("A3", :stained)])
  expect verdicts(before, after) == "A1 better, A3 worse, B1 worse, B8 better"
  expect Outcome.of(changes(book, before, after)) == Outcome { changed: 4, worse: 2 }
  expect verdicts(after, after) == ""
}

test "a new note is a change, since a stain may have spread" {
  var after = Findings {}
  after.set(leaf_named("A2"), Finding { condition: :stained, note: "Now touches the text" })
  expect verdicts(found([("A2", :stained)]), after) == "A2 reworded"
}

test "a leaf that was already endangered isn't newly so" {
  (before, after) = (found([("A1", :loose)]), found([("A1", :missing), ("B3", :loose)]))
  expect newly_endangered(book, before, after) == [leaf_named("B6")]
}
