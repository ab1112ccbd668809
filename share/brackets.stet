// Tells the brackets around a list of changes from those in a signature.
//
// A formula is read a part at a time. A part is a gathering or a range, and one list of changes may
// follow it. The list opens at the first of these, and any other bracket belongs to a signature:
// - A bracket straight after a signature and its size, as in A8(-A1) or (a)4(-(a)1), but not in
//   2(a)4.
// - A bracket that begins the next word, if it stands alone or a change follows it, as in
//   A8 (-A1) or A8 (A2+1), but not in A8 (a)4. A change is known by the sign that it begins with,
//   or by the + of its inserts. That + doesn't count if the word is a gathering with a list that
//   names it, as in A8 (a)4((a)1+2).
//
// The list closes at the first bracket that a space follows. One in a signature has a leaf's number
// still to come.
import ./leaf_changes
import ./notation { Mistake, cut_number, lowered }

const space = ascii_set(" ")

// Takes the first part off some text that ends in a space. Returns that part, its changes, and the
// rest.
pub fn cut_part(text: Str) -> (Str, List<Str>, Str) {
  opening = list_opening(text) else {
    word = first_word(text)
    return (word, [], text[word.size..])
  }

  part = text[..opening].trim_end_chars(space)
  (listed, some(rest)) = text[opening + 1..].cut_text(") ") else fail Mistake {
    message: "“{part}{first_word(text[opening..])}” needs a closing bracket and then a space, as in A8(-A1) B8.",
  }

  changes = listed.split_text(" ").filter(change => not change.is_empty())
  if changes.is_empty() {
    fail Mistake { message: "Say what's changed in “{part}”, as in A8(-A1)." }
  }

  (part, changes, rest)
}

fn first_word(text: Str) -> Str { text.cut(' ').0 }

// Where the first part's list opens, if it has one.
fn list_opening(text: Str) -> Int? {
  word = first_word(text)
  if bracket_after_size(word) is some(at) { return at }
  next = text.bytes.skip(word.size, space)
  if begins_a_list(first_word(text[next..])) { next } else { none }
}

fn bracket_after_size(word: Str) -> Int? {
  // No size has a bracket in it, so there's no need to look back past the last one.
  var from = 0
  for at, byte in word.bytes {
    if byte != '(' { continue }
    plain = lowered(word[from..at])
    (marks, size) = cut_number(plain)
    if not marks.is_empty() and not size.is_empty() { return at }
    from = at
  }

  none
}

fn begins_a_list(word: Str) -> Bool {
  inside = word.strip_prefix("(") else return false
  inside.is_empty() or leaf_changes.has_sign(inside) or (inside.has('+') and not has_own_list(word))
}

fn has_own_list(word: Str) -> Bool {
  opening = bracket_after_size(word) else return false
  gathering = lowered(word[..opening])
  (signature, _) = cut_number(gathering)
  lowered(word[opening + 1..]).contains(signature)
}
