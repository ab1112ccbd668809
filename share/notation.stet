// What the readers and writers of formulas, changes and plates have in common.
import ./collation { Gathering }

pub data Mistake { message: Text }

const superscripts: List<Text> = ["⁰", "¹", "²", "³", "⁴", "⁵", "⁶", "⁷", "⁸", "⁹"]

const digit_bytes = ascii_set("0123456789")

// Both A⁸ and A^8 become A8.
pub fn lowered(word: Str) -> Text {
  var text = word.replace("^", "")
  for digit, superscript in superscripts { text = text.replace(superscript, "{digit}") }
  text
}

pub fn raised(digits: Str) -> Text {
  digits.bytes.map(digit => copy superscripts[digit - '0']).join("")
}

// Splits off a word's last plain digits, so 2A12 gives 2A and 12. Either half may be empty.
pub fn cut_number(word: Str) -> (Str, Str) {
  marks = word.trim_end_chars(digit_bytes)
  (marks, word[marks.size..])
}

// The signature of one gathering, or the ends of a range.
pub fn span(run: [Gathering]) -> Text {
  if run.size == 1 { run[0].signature } else { "{run[0].signature}–{run[run.size - 1].signature}" }
}
