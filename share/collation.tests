fn pairs(size: LeafCount) -> Text {
  gathering = Gathering { signature: "B", size }
  gathering.leaves().map(leaf => "{leaf.name()}.{gathering.partner(leaf)?.number else 0}").join(" ")
}

test "the first leaf pairs with the last, and so on inward" {
  expect pairs(1) == "B1.0"
  expect pairs(2) == "B1.2 B2.1"
  expect pairs(8) == "B1.8 B2.7 B3.6 B4.5 B5.4 B6.3 B7.2 B8.1"
}

test "a gathering is a single leaf, or is made of whole sheets" {
  expect LeafCount.of(each(1, 2, 12, 64)) is not none
  expect LeafCount.of(each(-2, -1, 0, 3, 7, 66)) is none
}

test "a signature is a printer's mark that a leaf's number can follow" {
  expect Signature.of(each("A", "2B", "Ccc", "π", "**", "¶", "[A]")) is not none
  expect Signature.of(each("", "A2", "A B", "A-B", "Aaaaaaaaaaaaa")) is none
}

test "a book has at least one gathering, and no signature twice" {
  (upper, lower) = (Gathering { signature: "A", size: 4 }, Gathering { signature: "a", size: 4 })
  expect Collation.of([lower, upper]) is not none
  expect Collation.of([upper, lower, Gathering { signature: "A", size: 8 }]) is none
  expect Collation.of([]) is none
}
