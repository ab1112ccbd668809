// Reads and writes the changes that follow a gathering in a formula, as in A8(-A1, ±A3, A4+2).
import ./collation { Alteration, Gathering, InsertCount, LeafChange, LeafNumber, max_inserts }
import ./notation { Mistake, cut_number, lowered, span }

// Makes one change, such as -A1, to a gathering or a range.
pub fn apply(edit run: List<Gathering>, typed: Str) {
  (name, alteration) = parse(typed)
  (position, number) = locate(name, run)
    else fail Mistake { message: "“{typed}” isn't a change to a leaf of {span(run)}." }

  edit gathering = run[position]
  for earlier in gathering.changes {
    if earlier.number == number and clash(earlier.alteration, alteration) is some(reason) {
      fail Mistake { message: "“{typed}” {reason}." }
    }
  }

  gathering.changes.push(LeafChange { number, alteration })
  gathering.changes.sort_by(change => (change.number, change.insert_count()))
  if gathering.changes.count(change => change.alteration == :cut) == gathering.size {
    fail Mistake { message: "“{typed}” leaves nothing of {gathering.signature} but stubs." }
  }
}

// Says why one leaf can't have both of these, or returns none if it can.
table clash(earlier: Alteration, later: Alteration) -> Str? {
  :cut or :cancel | :cut or :cancel => "changes a leaf that's already cut out or cancelled"
  :inserts(_)     | :inserts(_)     => "is a second set of inserts after one leaf"
  :cut            | :inserts(_)     => "puts inserts after a stub"
  :inserts(_)     | :cut            => "cuts out a leaf that has inserts after it"
  _               | _               => none
}

// Returns the leaf's name, and what's done to it.
fn parse(typed: Str) -> (Text, Alteration) {
  plain = with_plain_signs(typed)
  if plain.strip_prefix("-") is some(name) { return (Text(name), :cut) }
  if plain.strip_prefix("±") is some(name) { return (Text(name), :cancel) }
  (name, some(digits)) = plain.cut('+')
    else fail Mistake { message: "“{typed}” isn't a change such as -A1, ±D3 or F4+2." }

  count = InsertCount.of(digits.parse_digits(10) else 0)
    else fail Mistake { message: "“{typed}” needs a number of inserts from 1 to {max_inserts}." }

  (Text(name), :inserts(count))
}

fn with_plain_signs(typed: Str) -> Text { typed.replace("−", "-").replace("+-", "±") }

pub fn has_sign(typed: Str) -> Bool {
  plain = with_plain_signs(typed)
  plain.starts_with("-") or plain.starts_with("±")
}

// For a name such as C4, returns its gathering's position and its number. It may be a stub's.
pub fn locate(name: Str, gatherings: [Gathering]) -> (Int, LeafNumber)? {
  (marks, digits) = cut_number(name)
  signature = lowered(marks)
  number = try LeafNumber.of(try digits.to_int())
  position = try gatherings.find_where(it => it.signature == signature and number <= it.size)
  (position, number)
}

// This is empty for a gathering that has no changes.
pub fn write(gathering: Gathering) -> Text {
  listed = gathering.changes.map(change => {
    name = "{gathering.signature}{change.number}"
    match change.alteration {
      :cut => "-{name}"
      :cancel => "±{name}"
      :inserts(count) => "{name}+{count}"
    }
  })

  if listed.is_empty() { "" } else { "({listed.join(", ")})" }
}
