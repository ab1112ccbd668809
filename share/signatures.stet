// The order in which printers signed their gatherings. Their alphabet has no J or W, and only one
// of U and V. After Z they began it again, which catalogers write as 2A, Aa or AA.

const letter_count = 23
const max_rounds = 22

// V comes first, so a range has U only if it begins or ends there.
const alphabets: List<Text> = [
  "ABCDEFGHIKLMNOPQRSTVXYZ",
  "ABCDEFGHIKLMNOPQRSTUXYZ",
  "abcdefghiklmnopqrstvxyz",
  "abcdefghiklmnopqrstuxyz",
]

type Style = numbered | capitalized | doubled

data Series { alphabet: Str, style: Style }

fn Series.at(self, position: Int) -> Text {
  (round, index) = (position / letter_count, position % letter_count)
  letter = "{Char(@alphabet[index])}"
  match @style {
    :numbered => if round == 0 { letter } else { "{round + 1}{letter}" }
    :capitalized => letter + letter.lower_ascii().repeat(round)
    :doubled => letter.repeat(round + 1)
  }
}

fn Series.position_of(self, signature: Str) -> Int? {
  last_letter = try signature.lower_ascii().bytes.last()
  index = try @alphabet.lower_ascii().find(last_letter)
  for round in 0..max_rounds {
    position = round * letter_count + index
    if @at(position) == signature { return position }
  }

  none
}

// Every signature from `first` to `last`, or none if the one doesn't lead to the other.
pub fn between(first: Str, last: Str) -> List<Text>? {
  for alphabet in alphabets {
    for style in Style.all {
      series = Series { alphabet, style }
      start = series.position_of(first) else continue
      end = series.position_of(last) else continue
      if start < end {
        return List.filled_by(end - start + 1, i => series.at(start + i))
      }
    }
  }

  none
}
