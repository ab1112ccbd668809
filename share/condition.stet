// What can be wrong with a leaf, and what that means for its partner.
import ./collation { Gathering, Leaf }

pub table Flaw | label: Str {
  missing      | "Missing"
  loose        | "Loose"
  stained      | "Stained"
}

pub table Condition | label: Str {
  sound             | "sound"
  stained           | "stained"
  loose             | "loose"
  loose_and_stained | "loose and stained"
  missing           | "missing"
}

pub table Condition.has(self, flaw: Flaw) -> Bool {
  :missing                       | :missing => true
  :loose or :loose_and_stained   | :loose   => true
  :stained or :loose_and_stained | :stained => true
  _                              | _        => false
}

// The totals and their claims both go by `has`, so a slip in it would otherwise pass.
claim every condition: Condition {
  condition.has(:missing) == (condition is :missing)
    and condition.has(:loose) == (condition is :loose | :loose_and_stained)
    and condition.has(:stained) == (condition is :stained | :loose_and_stained)
}

// Puts a flaw on or takes it off. That never adds another flaw, and only takes another off because
// a missing leaf can have no other.
pub fn Condition.marked(self, flaw: Flaw, is_on: Bool) -> Condition {
  claim result.has(flaw) == is_on
  claim every other: Flaw {
    other == flaw
      or result.has(other)
        == (@has(other) and not (is_on and (flaw == :missing or other == :missing)))
  }

  match (self, flaw, is_on) {
    (_, :missing, true) => :missing
    (:stained | :loose_and_stained, :loose, true) => :loose_and_stained
    (:loose | :loose_and_stained, :stained, true) => :loose_and_stained
    (_, :loose, true) | (:loose_and_stained, :stained, false) => :loose
    (_, :stained, true) | (:loose_and_stained, :loose, false) => :stained
    (_, _, false) => if @has(flaw) { :sound } else { self }
  }
}

fn Condition.is_attached(self) -> Bool { not @has(:missing) and not @has(:loose) }

pub type Note = Text where it.char_count() <= 300, "Keep the note to 300 characters."

pub data Finding { condition: Condition = :sound, note: Note = "" }

// What a check found. A leaf that isn't listed is sound, and has no note.
pub data Findings { by_leaf: Map<Leaf, Finding> = Map() }

pub fn Findings.at(self, leaf: Leaf) -> Finding { @by_leaf.get(leaf) else Finding {} }

pub fn Findings.set(edit self, leaf: Leaf, finding: Finding) {
  claim @at(leaf) == finding
  claim every other: Leaf { other == leaf or @at(other) == old @at(other) }

  if finding == Finding {} { _ = @by_leaf.swap_remove(leaf) } else { @by_leaf[leaf] = finding }
}

pub fn Findings.set_condition(edit self, leaf: Leaf, condition: Condition) {
  claim @at(leaf).condition == condition and @at(leaf).note == (old @at(leaf)).note
  claim every other: Leaf { other == leaf or @at(other) == old @at(other) }

  @set(leaf, Finding { ..@at(leaf), condition })
}

pub type Present = Condition where it != :missing

// The marks that each leaf had just before Missing went on it, in a check that's under way. They're
// kept apart from the findings, so that nothing shows, counts or compares them.
pub data HiddenMarks { by_leaf: Map<Leaf, Present> = Map() }

// A leaf's marks, or if it's missing, the ones that it would get back.
pub spec fn Findings.if_present(self, hidden: HiddenMarks, leaf: Leaf) -> Condition {
  marked = @at(leaf).condition
  if marked == :missing { hidden.by_leaf.get(leaf) else :sound } else { marked }
}

// One press at the bench, as `checks.mark` saves it and the page shows it meanwhile. It says
// whether the flaw is on, and doesn't toggle it, since the screen that it comes from may be out of
// date. Putting Missing on hides the leaf's other marks, and any press that takes it off brings
// them back.
pub fn Findings.mark(edit self, edit hidden: HiddenMarks, leaf: Leaf, flaw: Flaw, is_on: Bool) {
  var was = @at(leaf).condition
  if was.has(flaw) == is_on { return }
  if was == :missing {
    was = hidden.by_leaf.swap_remove(leaf) else :sound
  } else if flaw == :missing {
    hidden.by_leaf[leaf] = was
  }

  @set_condition(leaf, was.marked(flaw, is_on))
}

// A slip of the finger never mends a leaf.
pub proof fn missing_can_be_taken_back(findings: Findings, hidden: HiddenMarks, leaf: Leaf) {
  require findings.at(leaf).condition != :missing
  claim on_and_off(findings, hidden, leaf).at(leaf) == findings.at(leaf)
}

fn on_and_off(findings: Findings, hidden: HiddenMarks, leaf: Leaf) -> Findings {
  var pressed = copy findings, kept = copy hidden
  pressed.mark(edit kept, leaf, :missing, true)
  pressed.mark(edit kept, leaf, :missing, false)
  pressed
}

spec fn Findings.has_come_away(self, leaf: Leaf) -> Bool {
  @at(leaf).condition is :missing | :loose | :loose_and_stained
}

// The thread holds a sheet by its fold, so a leaf that has lost its partner is the next to go. So
// is an addition that has lost its leaf.
pub fn Findings.is_endangered(self, gathering: Gathering, leaf: Leaf) -> Bool {
  require gathering.has(leaf)
  spec own_leaf = Leaf { signature: leaf.signature, number: leaf.number }
  claim result
    == (@at(leaf).condition is :sound | :stained and match leaf.addition {
      none => gathering.partner(leaf) is some(partner)
        and not gathering.is_stub(partner)
        and @has_come_away(partner)
      some(:insert(_) | :plate(:before | :after, _)) => @has_come_away(own_leaf)
      some(:plate(:at_end, _)) => false
    })

  support = gathering.support(leaf) else return false
  @at(leaf).condition.is_attached() and not @at(support).condition.is_attached()
}

// When a leaf comes away, its partner never passes for safe.
pub proof fn no_partner_is_overlooked(findings: Findings, gathering: Gathering, leaf: Leaf) {
  require gathering.has(leaf) and not findings.at(leaf).condition.is_attached()
  claim if gathering.partner(leaf) is some(partner) and not gathering.is_stub(partner) {
    findings.is_endangered(gathering, partner) or not findings.at(partner).condition.is_attached()
  }
}

pub fn Findings.endangered(self, gatherings: [Gathering]) -> List<Leaf> {
  claim every leaf: Leaf {
    result.has(leaf)
      == any gathering in gatherings { gathering.has(leaf) and @is_endangered(gathering, leaf) }
  }

  claim collation.is_front_to_back(result, gatherings)

  gatherings.flat_map(gathering => @endangered_in(gathering))
}

fn Findings.endangered_in(self, gathering: Gathering) -> List<Leaf> {
  claim every leaf: Leaf {
    result.has(leaf) == (gathering.has(leaf) and @is_endangered(gathering, leaf))
  }

  claim collation.is_in_order(result)

  gathering.leaves().filter(leaf => @is_endangered(gathering, leaf))
}

pub fn Findings.with_flaw(self, gatherings: [Gathering], flaw: Flaw) -> List<Leaf> {
  claim every leaf: Leaf {
    result.has(leaf) == (collation.is_in_book(leaf, gatherings) and @at(leaf).condition.has(flaw))
  }

  claim collation.is_front_to_back(result, gatherings)

  collation.leaves(gatherings).filter(leaf => @at(leaf).condition.has(flaw))
}
