import ./formula { mistake_in }

pub fn rewritten(typed: Str) -> Text { formula.write(formula.parse(typed)) }

pub fn leaves_in(typed: Str) -> Int { collation.leaf_count(formula.parse(typed)) }

test "a changed gathering is written on its own, with its changes in leaf order" {
  typed = each("A-F8(±D3,-A1,-D1)", "A-F8 (+-D3, -A1, -D1)", "A–F⁸ ( +−D3; —A1 -D1 ) ")
  expect rewritten(typed) == "A⁸(-A1) B–C⁸ D⁸(-D1, ±D3) E–F⁸" and leaves_in(typed) == 46
  expect rewritten("A⁸(–A5,−A4)") == "A⁸(-A4, -A5)" and leaves_in("A⁸(–A5,−A4)") == 6
  expect rewritten("²A¹²(-²A12) π1(±π1)") == "2A¹²(-2A12) π1(±π1)"
}

test "inserts count as leaves, and are written after their leaf's cancel" {
  expect rewritten("A8(A3+1, +-A3)") == "A⁸(±A3, A3+1)" and leaves_in("A8(A3+1, +-A3)") == 9
  expect rewritten("π1 (π1+9) A-D8 (D4+2, -A1, ±C3)") == "π1(π1+9) A⁸(-A1) B⁸ C⁸(±C3) D⁸(D4+2)"
  expect leaves_in("π1 A-D8 (D4+2, -A1, ±C3)") == 34
}

test "inserts that are wrong are named" {
  expect mistake_in("A8(-A4, A4+1)") == "“A4+1” puts inserts after a stub."
  expect mistake_in("A8(A4+1, -A4)") == "“-A4” cuts out a leaf that has inserts after it."
  expect mistake_in("A8(A4+1, A4+2)") == "“A4+2” is a second set of inserts after one leaf."
  expect mistake_in("A8 (A9+1)") == "“A9+1” isn't a change to a leaf of A."
  expect mistake_in("A8(A4+1, -A4+1)") == "“-A4+1” isn't a change to a leaf of A."
  change = each("A4+10", "A4+0", "A4+", "A4++1", "A4+1+1", "A4+²")
  expect mistake_in("A8({change})") == "“{change}” needs a number of inserts from 1 to 9."
}

test "a change that's wrong is named" {
  expect mistake_in("A8(-A9)") == "“-A9” isn't a change to a leaf of A."
  expect mistake_in("A8 B8(-A1)") == "“-A1” isn't a change to a leaf of B."
  expect mistake_in("A-C8(-B1, ±D1) D8") == "“±D1” isn't a change to a leaf of A–C."
  expect mistake_in("A8(-A1, ±A1)") == "“±A1” changes a leaf that's already cut out or cancelled."
  expect mistake_in("A2(-A1, -A2)") == "“-A2” leaves nothing of A but stubs."
  expect mistake_in("π1(-π1) A8") == "“-π1” leaves nothing of π but stubs."
  expect mistake_in("A8(-A1").starts_with("“A8(-A1” needs a closing bracket")
  expect mistake_in(each("A8()", "A8 ( )")) == "Say what's changed in “A8”, as in A8(-A1)."
}

test "a leaf isn't cut or cancelled twice, or both" {
  second = each("-A1", "±A1", "+-A1")
  expect mistake_in("A8({each("-A1", "±A1")}, -A2, {second})").starts_with("“{second}” changes a")
}

test "a change that can't be read is refused" {
  change =
    each("A1", "-A", "-1", "-", "-A0", "-A1²", "-A¹2", "--A1", "-A1-A2", "-A99999999999999999999")
  expect mistake_in("A12({change})").starts_with("“{change}” isn't a change")
}

const awkward_signatures: List<Text> = [
  "(", "1((", "A", "B", "C", "(A", "(a)", "2(a)", ")", "2)", "((", "π",
]

test "a changed book reads back the same" (picks: List<(u8, List<(u8, u8)>)>) {
  var book = List<Gathering>()
  for (pick, changes) in picks {
    signature = awkward_signatures[pick % 12]
    if book.any(it => it.signature == signature) { continue }
    var run: List<Gathering> = [Gathering { signature, size: [1, 2, 12][pick / 12 % 3] }]
    for (leaf, kind) in changes {
      name = "{signature}{leaf % run[0].size + 1}"
      var changed = copy run
      apply(edit changed, ["-{name}", "±{name}", "{name}+{kind / 3 % 9 + 1}"][kind % 3]) catch _ {
        continue
      }

      run = changed
    }

    book.append(run)
  }

  if not book.is_empty() { expect formula.parse(formula.write(book)) == book }
}
