// What can be wrong with a leaf, and what that means for its partner.
import ./collation { Gathering, Leaf }

pub table Flaw | label: Str {
  missing      | "Missing"
  loose        | "Loose"
  stained      | "Stained"
}

pub table Condition | label: Str {
  sound             | "sound"
  stained           | "stained"
  loose             | "loose"
  loose_and_stained | "loose and stained"
  missing           | "missing"
}

pub table Condition.has(self, flaw: Flaw) -> Bool {
  :missing                       | :missing => true
  :loose or :loose_and_stained   | :loose   => true
  :stained or :loose_and_stained | :stained => true
  _                              | _        => false
}

pub table Condition.toggled(self, flaw: Flaw) -> Condition {
  :missing           | :missing => :sound
  _                  | :missing => :missing
  :loose             | :loose   => :sound
  :loose_and_stained | :loose   => :stained
  :stained           | :loose   => :loose_and_stained
  _                  | :loose   => :loose
  :stained           | :stained => :sound
  :loose_and_stained | :stained => :loose
  :loose             | :stained => :loose_and_stained
  _                  | :stained => :stained
}

claim every condition: Condition {
  every flaw: Flaw { condition.toggled(flaw).has(flaw) != condition.has(flaw) }
}

fn Condition.is_attached(self) -> Bool { not @has(:missing) and not @has(:loose) }

pub type Note = Text where it.char_count() <= 300, "Keep the note to 300 characters."

pub data Finding { condition: Condition = :sound, note: Note = "" }

// What a check found. A leaf that isn't listed is sound, and has no note.
pub data Findings { by_leaf: Map<Leaf, Finding> = Map() }

pub fn Findings.at(self, leaf: Leaf) -> Finding { @by_leaf.get(leaf) else Finding {} }

pub fn Findings.set(edit self, leaf: Leaf, finding: Finding) {
  claim @at(leaf) == finding
  claim every other: Leaf { other == leaf or @at(other) == old @at(other) }

  if finding == Finding {} { _ = @by_leaf.swap_remove(leaf) } else { @by_leaf[leaf] = finding }
}

pub fn Findings.mark(edit self, leaf: Leaf, condition: Condition) {
  @set(leaf, Finding { ..@at(leaf), condition })
}

// The thread holds a sheet by its fold, so a leaf that has lost its partner is the next to go.
pub fn Findings.is_endangered(self, gathering: Gathering, leaf: Leaf) -> Bool {
  require gathering.has(leaf)
  claim result
    == (@at(leaf).condition is :sound | :stained
      and @at(gathering.partner(leaf)).condition is :missing | :loose | :loose_and_stained)

  @at(leaf).condition.is_attached() and not @at(gathering.partner(leaf)).condition.is_attached()
}

// When a leaf comes away, its partner never passes for safe.
pub proof fn no_partner_is_overlooked(findings: Findings, gathering: Gathering, leaf: Leaf) {
  require gathering.has(leaf) and not findings.at(leaf).condition.is_attached()

  spec partner = gathering.partner(leaf)
  claim findings.is_endangered(gathering, partner)
    or not findings.at(partner).condition.is_attached()
}

// This and `with_flaw` go from the front of the book to the back.
pub fn Findings.endangered(self, gatherings: [Gathering]) -> List<Leaf> {
  gatherings.flat_map(
    gathering => gathering.leaves().filter(leaf => @is_endangered(gathering, leaf))
  )
}

pub fn Findings.with_flaw(self, gatherings: [Gathering], flaw: Flaw) -> List<Leaf> {
  collation.leaves(gatherings).filter(leaf => @at(leaf).condition.has(flaw))
}
