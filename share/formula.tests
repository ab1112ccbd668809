fn spelled_out(formula: Str) -> Text {
  parse(formula).map(gathering => "{gathering.signature}:{gathering.size}").join(" ")
}

pub fn mistake_in(formula: Str) -> Text {
  _ = parse(formula) catch mistake { return mistake.message }
  ""
}

test "a formula can be typed plainly, or pasted from a catalog" {
  formula = each("π2 A-C12 D4", "π² A–C¹² D⁴", "  π^2, A—C^12;D^4 ")
  expect spelled_out(formula) == "π:2 A:12 B:12 C:12 D:4"
  expect write(parse(formula)) == "π² A–C¹² D⁴"
}

test "a range follows the printers' alphabet" {
  expect spelled_out("H-K8 T-X4") == "H:8 I:8 K:8 T:4 V:4 X:4"
  expect spelled_out("s-u4 w4 j2") == "s:4 t:4 u:4 w:4 j:2"
  expect collation.leaf_count(parse("A-Z8")) == 184
}

test "a range goes round the alphabet again" {
  expect spelled_out("Y-2B2") == "Y:2 Z:2 2A:2 2B:2"
  expect spelled_out("Zz-Bbb2") == "Zz:2 Aaa:2 Bbb:2"
  expect spelled_out("Z-BB2 z-aa2") == "Z:2 AA:2 BB:2 z:2 aa:2"
}

test "only gatherings that follow on, and are of one size, are written as a range" {
  expect write(parse("A8 B8 C4 D8 F8 G8 I8 J8 K8")) == "A–B⁸ C⁴ D⁸ F–G⁸ I⁸ J⁸ K⁸"
  expect write(parse("A-U8 X-Z8")) == "A–U⁸ X–Z⁸"
}

test "a size of 1 is a single leaf, and other odd sizes are refused" {
  expect spelled_out(each("π1 a-b1 A8", "π¹ a–b^1 A⁸")) == "π:1 a:1 b:1 A:8"
  expect write(parse("π¹ a1 b1 A8")) == "π1 a–b1 A⁸"
  expect mistake_in(each("S3", "A-D7", "S63")).ends_with("as in S4(-S4).")
}

test "each mistake is explained" {
  expect mistake_in(" ") == "Enter the gatherings, as in A-D8 E4."
  expect mistake_in("A8 B") == "Say how many leaves “B” has, as in A8 or A-D8."
  expect mistake_in(each("A7", "A0", "A66", "A99999999999999999999")).contains("an even number")
  expect mistake_in(each("8", "A8B8?4", "é4", "A−D8", "A⁸B⁸", "A8B8")).contains("needs a signature")
  expect mistake_in(each("D-A8", "A-A8", "A-d8", "A-J8", "-8", "π-A8")).contains("isn't a run")
  expect mistake_in("A-C8 B4") == "Two gatherings are signed B. Give each its own signature."
  expect mistake_in("A-22S2") == "A book can have up to 500 gatherings."
  expect write(parse("A-22R2")) == "A–22R²"
}

test "a signature's digit isn't added to the number of leaves" {
  expect mistake_in(each("*2⁴", "A1^2", "A⁴2", "1-3⁴")).contains("has a digit beside")
  expect spelled_out("2*⁴ ²A^12 B^⁶") == "2*:4 2A:12 B:6"
}

test "a size that's raised is never read as another" (picks: List<u8>, sheets: u8) {
  pieces = ["A", "*", "A-C", "0", "1", "2", "4", "^"]
  signature = picks[..min(picks.size, 3)].map(pick => copy pieces[pick % 8]).join("")
  size = 2 * (sheets % 4 + 1)
  gatherings = parse(signature + each(written_size(size), "^{size}")) catch _ { return }
  expect gatherings.all(gathering => gathering.size == size)
}

test "no text makes the reader panic" (text: Text) { _ = mistake_in(text) }

test "no run of a formula's marks makes the reader panic" (picks: List<u8>) {
  pieces = ["A", "A8", "(", ")", " ", "-", "−", "+", "±", "1", "²", "^", "A8(", "A1"]
  typed = picks.map(pick => copy pieces[pick % 14]).join("")
  gatherings = parse(typed) catch _ { return }
  expect parse(write(gatherings)) == gatherings
}

// Every formula meant this before there were changes.
test "words that are each a gathering are read as those gatherings" (words: List<(u8, u8, u8)>) {
  (starts, marks) = (["", "(", "2", "²", "^2"], ["(", ")", "A", "(A", "(a)", "A)"])
  var typed = "A8", expected: List<Gathering> = parse("A8")
  for (start, mark, size) in words {
    word = "{starts[start % 5]}{marks[mark % 6]}{["2", "⁴", "^12"][size % 3]}"
    gathering = (parse_part(word) catch _ { continue })[0]
    if expected.any(it => it.signature == gathering.signature) { continue }
    typed.add(" {word}")
    expected.push(gathering)
  }

  expect parse(typed) == expected
}

test "what's written reads back the same" (steps: List<(u8, Bool)>) {
  pool = parse("π2 *2 a-c2 R-T2 U2 V2 W2 X-2C2 Aa-Cc2 AA-CC2")
  var gatherings = List<Gathering>(), next = 0
  for (skip, is_small) in steps {
    next += skip % 3 / 2
    signature = pool.get(next)?.signature else break
    gatherings.push(Gathering { signature, size: if is_small { 4 } else { 12 } })
    next += 1
  }

  if not gatherings.is_empty() { expect parse(write(gatherings)) == gatherings }
}
