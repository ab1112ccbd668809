// What changed between two checks of a book.
import ./collation { Collation, Gathering, Leaf, LeafChange, LeafNumber }
import ./condition { Finding, Findings, Flaw }

pub data Change { leaf: Leaf, before: Finding, after: Finding }

pub table Verdict | label: Str {
  worse           | "Worse"
  better          | "Better"
  reworded        | "Note changed"
}

pub fn Change.verdict(self) -> Verdict {
  // New damage to a leaf that was there never passes for anything else.
  claim every flaw: Flaw {
    if @before.condition != :missing
        and @after.condition.has(flaw)
        and not @before.condition.has(flaw) {
      result == :worse
    }
  }

  // Nobody is blamed for a flaw that was there already.
  claim if result == :worse {
    any flaw: Flaw {
      @after.condition.has(flaw) and not @before.condition.has(flaw)
    }
  }

  // "Note changed" never hides a change in the marks.
  claim (result == :reworded) == (@before.condition == @after.condition)

  // A leaf is better if it has been found, or has lost a flaw and gained none.
  spec is_found = @before.condition == :missing and @after.condition != :missing
  spec has_lost_one = any flaw: Flaw {
    @before.condition.has(flaw) and not @after.condition.has(flaw)
  }

  spec has_gained_one = any flaw: Flaw {
    @after.condition.has(flaw) and not @before.condition.has(flaw)
  }

  claim (result == :better) == (is_found or (has_lost_one and not has_gained_one))

  match (@before.condition, @after.condition) {
    (was, now) if was == now => :reworded
    (:missing, _) | (_, :sound) | (:loose_and_stained, :loose | :stained) => :better
    else => :worse
  }
}

pub fn changes(gatherings: [Gathering], before: Findings, after: Findings) -> List<Change> {
  claim every gathering in gatherings {
    every leaf in gathering.leaves() {
      before.at(leaf) == after.at(leaf) or any change in result { change.leaf == leaf }
    }
  }

  claim every change in result {
    change.before == before.at(change.leaf)
      and change.after == after.at(change.leaf)
      and change.before != change.after
  }

  claim every change in result { collation.is_in_book(change.leaf, gatherings) }
  claim collation.is_front_to_back(result.map(change => change.leaf), gatherings)

  collation.leaves(gatherings)
    .filter(leaf => before.at(leaf) != after.at(leaf))
    .map(leaf => Change { leaf, before: before.at(leaf), after: after.at(leaf) })
}

pub fn newly_endangered(gatherings: [Gathering], before: Findings, after: Findings) -> List<Leaf> {
  claim every leaf: Leaf {
    result.has(leaf)
      == (after.endangered(gatherings).has(leaf) and not before.endangered(gatherings).has(leaf))
  }

  claim collation.is_front_to_back(result, gatherings)

  already = Set.of(before.endangered(gatherings))
  after.endangered(gatherings).filter(leaf => not already.has(leaf))
}

spec fn has_new_damage(change: Change) -> Bool {
  (was, now) = (change.before.condition, change.after.condition)
  was != :missing and any flaw: Flaw { now.has(flaw) and not was.has(flaw) }
}

// How many leaves changed, and how many of those for the worse.
pub data Outcome { changed: Int, worse: Int }

pub fn Outcome.of(listed: [Change]) -> Outcome {
  claim result.changed == listed.size
  claim result.worse == listed.count(change => has_new_damage(change))

  Outcome { changed: listed.size, worse: listed.count(change => change.verdict() == :worse) }
}

// A book that comes back with new damage is never summed up as unharmed.
pub proof fn no_damage_is_overlooked(
  gatherings: Collation,
  before: Findings,
  after: Findings,
  leaf: Leaf,
  flaw: Flaw,
) {
  require collation.is_in_book(leaf, gatherings) and before.at(leaf).condition != :missing
  require after.at(leaf).condition.has(flaw) and not before.at(leaf).condition.has(flaw)
  claim Outcome.of(changes(gatherings, before, after)).worse > 0
  claim any change in changes(gatherings, before, after) {
    change.leaf == leaf and change.verdict() == :worse
  }
}

// Nobody is blamed for a leaf that was never issued, whatever a check may hold.
pub proof fn no_stub_is_reported(
  gatherings: Collation,
  before: Findings,
  after: Findings,
  gathering: Gathering,
  number: LeafNumber,
) {
  require gatherings.has(gathering)
  require gathering.changes.has(LeafChange { number, alteration: :cut })

  spec stub = Leaf { signature: gathering.signature, number }
  claim not after.with_flaw(gatherings, :missing).has(stub)
  claim every change in changes(gatherings, before, after) { change.leaf != stub }
}
