// Reads and writes a collation as catalogers do. "π² A–C⁸" is a gathering π of two leaves, and then
// A, B and C, of eight each.
import ./brackets
import ./collation { Collation, Gathering, LeafCount, Signature, max_gatherings, max_leaves }
import ./leaf_changes
import ./notation { Mistake, cut_number, lowered, raised, span }
import ./signatures

const space = ascii_set(" ")

pub fn parse(formula: Str) -> Collation {
  var gatherings = List<Gathering>()
  typed = as_typed(formula) + " "
  var rest = typed.trim_start_chars(space)
  while not rest.is_empty() {
    (part, changes, after) = brackets.cut_part(rest)
    var run = parse_part(part)
    for change in changes { leaf_changes.apply(edit run, change) }
    gatherings.append(run)
    rest = after.trim_start_chars(space)
    if gatherings.size > max_gatherings {
      fail Mistake { message: "A book can have up to {max_gatherings} gatherings." }
    }
  }

  if gatherings.first_where(it => not collation.is_unique(it, gatherings)) is some(repeated) {
    fail Mistake {
      message: "Two gatherings are signed {repeated.signature}. Give each its own signature.",
    }
  }

  Collation.of(gatherings) else fail Mistake { message: "Enter the gatherings, as in A-D8 E4." }
}

// A formula that's pasted from a catalog has characters that aren't on a keyboard.
fn as_typed(formula: Str) -> Text {
  var text = Text(formula)
  for dash in ["–", "—"] { text = text.replace(dash, "-") }
  for separator in [",", ";", "\u{a0}", "\n", "\t"] { text = text.replace(separator, " ") }
  text
}

// Reads one gathering, such as E4, or a range of them, such as A-D8.
fn parse_part(part: Str) -> List<Gathering> {
  plain = lowered(part)
  (marks, digits) = cut_number(plain)
  if digits.is_empty() {
    fail Mistake { message: "Say how many leaves “{part}” has, as in A8 or A-D8." }
  }

  // A size's digits are all plain or all raised, or else *2⁴ would pass for 24 leaves.
  if not part.ends_with(digits) and not part.ends_with(raised(digits)) {
    fail Mistake {
      message: "“{part}” has a digit beside its number of leaves. A signature ends in a letter or a mark, as in 2A⁸ or 2*⁴.",
    }
  }

  size = LeafCount.of(digits.to_int() else 0) else fail Mistake {
    message: "“{part}” needs an even number of leaves, from 2 to {max_leaves}, since each sheet makes two. A single leaf is written as in π1, and any other odd number as in S4(-S4).",
  }

  signatures_in(marks).map(text => {
    if Signature.of(text) is some(signature) and text.chars.all(is_printers_mark) {
      return Gathering { signature, size }
    }

    fail Mistake { message: "“{part}” needs a signature such as A, 2B, Cc, * or π." }
  })
}

// Without this, a range with an unusual dash would pass for one gathering's signature.
fn is_printers_mark(mark: Char) -> Bool {
  mark is 'A'..='Z' | 'a'..='z' | 'α'..='ω' | '0'..='9' or "*†‡§¶&()[]".contains("{mark}")
}

fn signatures_in(range: Str) -> List<Text> {
  (first, some(last)) = range.cut('-') else return [Text(range)]
  signatures.between(first, last) else fail Mistake {
    message: "“{range}” isn't a run of the alphabet, such as A-Z, A-2C or Aa-Dd.",
  }
}

pub fn write(gatherings: [Gathering]) -> Text {
  var parts = List<Text>(), start = 0
  while start < gatherings.size {
    end = start + run_length(gatherings[start..])
    first = gatherings[start]
    parts.push(
      "{span(gatherings[start..end])}{written_size(first.size)}{leaf_changes.write(first)}"
    )
    start = end
  }

  parts.join(" ")
}

// How many gatherings at the start can be written as one range.
fn run_length(gatherings: [Gathering]) -> Int {
  first = gatherings[0]
  var run: List<Text> = [first.signature]
  for next in gatherings[1..] {
    run.push(next.signature)
    is_alike = next.size == first.size and first.changes.is_empty() and next.changes.is_empty()
    if not is_alike or signatures.between(first.signature, next.signature) != run {
      return run.size - 1
    }
  }

  run.size
}

// Catalogers don't raise a single leaf's 1.
pub fn written_size(size: LeafCount) -> Text {
  if size == 1 { "1" } else { raised("{size}") }
}
