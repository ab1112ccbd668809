// What someone records as they go through a book, and then puts their name to.
import ./collation { Gathering, Signature }
import ./condition { Findings }

pub type Remarks = Text where it.char_count() <= 2_000, "Keep the remarks to 2,000 characters."

pub data Inspection {
  findings: Findings = Findings {},
  examined: List<Signature> = [],
  remarks: Remarks = "",
}

pub fn Inspection.set_examined(edit self, signature: Signature, is_examined: Bool) {
  claim @examined.has(signature) == is_examined
  claim every other: Signature {
    other == signature or @examined.has(other) == (old @examined).has(other)
  }

  @examined.retain(other => other != signature)
  if is_examined { @examined.push(signature) }
}

pub fn Inspection.unexamined(self, gatherings: [Gathering]) -> List<Gathering> {
  gatherings.filter(gathering => not @examined.has(gathering.signature))
}
