import ./formula

// The leaf with a name such as "B3", or the insert with one such as "B3+1".
pub fn leaf_named(name: Str) -> Leaf {
  (number, nth) = name[1..].cut('+')
  addition = nth.map(digits => collation.Addition.insert(number_in(digits)))
  Leaf { signature: name[..1], number: number_in(number), addition }
}

fn number_in(digits: Str) -> Int { digits.to_int() else panic("that isn't a leaf") }

pub fn found(marks: [(Text, Condition)]) -> Findings {
  var findings = Findings {}
  for (name, condition) in marks { findings.set_condition(leaf_named(name), condition) }
  findings
}

fn names(leaves: [Leaf]) -> Text { leaves.map(leaf => leaf.name()).join(" ") }

fn endangered_by(marks: [(Text, Condition)]) -> Text {
  names(found(marks).endangered(formula.parse("A4 B8")))
}

test "a missing or loose leaf endangers its partner, and a stained one doesn't" {
  expect endangered_by([("B7", :missing), ("A1", :loose), ("B4", :stained)]) == "A4 B2"
  expect endangered_by([("B4", :loose_and_stained), ("B5", :stained)]) == "B5"
  expect endangered_by([]) == ""
}

test "a sheet that has come away whole leaves nothing endangered" {
  expect endangered_by([("B1", each(:missing, :loose)), ("B8", each(:missing, :loose))]) == ""
}

test "a stub's partner is never endangered, and a cancel is as any leaf" {
  findings = found([("A1", :missing), ("A3", :loose), ("A5", :missing)])
  book = formula.parse("A8(-A1, ±A3, ±A4)")
  expect names(findings.endangered(book)) == "A4 A6"
  expect names(findings.with_flaw(book, :missing)) == "A5"
}

test "an insert is endangered by its leaf, and endangers nothing" {
  book = formula.parse("D8(D4+2)")
  first_insert = leaf_named("D4+1")
  var findings = Findings {}
  expect names(found([("D4", :loose)]).endangered(book)) == "D4+1 D4+2 D5"
  expect names(found([("D5", :missing), ("D8", :missing)]).endangered(book)) == "D1 D4"
  findings.set_condition(first_insert, :missing)
  expect findings.endangered(book).is_empty()
  findings.set_condition(leaf_named("D4"), :loose)
  expect names(findings.endangered(book)) == "D4+2 D5"
}

test "leaves are listed in the book's order, under each flaw that they have" {
  findings = found([("B2", :loose_and_stained), ("A3", :stained), ("A1", :missing)])
  listed = Flaw.all.map(flaw => names(findings.with_flaw(formula.parse("A4 B8"), flaw)))
  expect listed == ["A1", "B2", "A3 B2"]
}

test "loose and stained go together, and missing replaces both" {
  both = Condition.sound.marked(:loose, true).marked(:stained, true)
  expect both == Condition.sound.marked(:stained, true).marked(:loose, true)
  expect Flaw.all.map(flaw => both.marked(flaw, flaw == :missing)) == [:missing, :stained, :loose]
}

test "a mark that's taken off leaves no trace" {
  expect found([("A1", :missing), ("A1", :sound)]) == Findings {}
}
