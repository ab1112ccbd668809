// How a book is made up. Its sheets are folded and nested into gatherings, and each sheet makes two
// leaves, which are partners.

pub const max_gatherings = 500
pub const max_leaves = 64
pub const max_inserts = 9  // after one leaf
pub const max_plates = 500

// The printer's mark on a gathering, such as A, 2B or π.
pub type Signature = Text where is_signature(it), "That isn't a gathering's signature."

pub type LeafNumber = Int where 1 <= it <= max_leaves
pub type InsertCount = Int where 1 <= it <= max_inserts
pub type PlateNumber = Int where 1 <= it <= max_plates

pub type LeafCount = Int
  where it == 1 or (2 <= it <= max_leaves and it % 2 == 0),
    "A gathering is a single leaf, or has an even number of leaves, up to 64."

// A book's gatherings, from front to back.
pub type Collation = List<Gathering>
  where 1 <= it.size <= max_gatherings and it.all(gathering => is_unique(gathering, it)),
    "A book has 1 to 500 gatherings, each with its own signature."

pub data Gathering {
  key signature: Signature,
  size: LeafCount,                 // As it was folded, so this counts stubs.
  changes: List<LeafChange> = [],  // In leaf order.
  plates: List<Plate> = [],        // In the book's order.
}

// What was done to a leaf before the book was issued. Cutting it out leaves a stub, and a cancel
// replaces it.
pub type Alteration = cut | cancel | inserts(InsertCount)
pub data LeafChange { number: LeafNumber, alteration: Alteration }

pub type Caption = Text where 1 <= it.char_count() <= 100

pub table Side | words: Str {
  before       | "before"
  after        | "after"
  at_end       | "at end"
}

// Plates are numbered through the whole book. One at the end lies beside the last gathering's last
// leaf or stub, but doesn't belong to it.
pub data Plate { number: PlateNumber, side: Side, beside: LeafNumber, caption: Caption }

// Leaves are numbered from 1 in each gathering. An addition has the number of the leaf that it lies
// beside, and is checked as a leaf is.
pub data Leaf { signature: Signature, number: LeafNumber, addition: Addition? = none }

// Something that's no part of the folded sheets.
pub type Addition = insert(InsertCount) | plate(Side, PlateNumber)

// A leaf's number is written straight after its signature, so digits can only come at the start.
// The formula's reader says which marks may follow them.
fn is_signature(text: Str) -> Bool {
  marks_start = text.bytes.find_where(byte => not byte.is_digit()) else return false
  text.char_count() <= 12
    and text.bytes[marks_start..].all(byte => byte is not '0'..='9' | ' ' | '-')
}

pub fn is_unique(gathering: Gathering, among: [Gathering]) -> Bool {
  among.count(other => other.signature == gathering.signature) == 1
}

// This counts inserts, but not stubs or plates.
pub fn leaf_count(gatherings: [Gathering]) -> Int {
  gatherings.sum(gathering => gathering.leaf_count())
}

fn Gathering.leaf_count(self) -> Int {
  claim if @leaves() returns listed { result == listed.count(leaf => not leaf.is_plate()) }

  if @is_plain() { @size } else { @leaves().count(leaf => not leaf.is_plate()) }
}

pub spec fn is_in_book(leaf: Leaf, gatherings: [Gathering]) -> Bool {
  any gathering in gatherings { gathering.has(leaf) }
}

// Whether two books have the same formula, and the same plates in the same places.
pub fn match_but_for_captions(first: [Gathering], second: [Gathering]) -> Bool {
  claim result
    == (first.size == second.size
      and every i in 0..first.size { is_bound_alike(first[i], second[i]) })

  // So every mark and note is still on the leaf or plate that it was made on.
  claim if result {
    every leaf: Leaf { is_in_book(leaf, first) == is_in_book(leaf, second) }
  }

  first.size == second.size
    and every i in 0..first.size { first[i].without_captions() == second[i].without_captions() }
}

spec fn is_bound_alike(one: Gathering, other: Gathering) -> Bool {
  (one.signature, one.size, one.changes) == (other.signature, other.size, other.changes)
    and one.plates.size == other.plates.size
    and every i in 0..one.plates.size {
      (a, b) = (one.plates[i], other.plates[i])
      (a.number, a.side, a.beside) == (b.number, b.side, b.beside)
    }
}

fn Gathering.without_captions(self) -> Gathering {
  Gathering { ..self, plates: @plates.map(plate => Plate { ..plate, caption: "?" }) }
}

// The one leaf is in an earlier gathering than the other, or earlier in the same one.
pub spec fn comes_before(first: Leaf, second: Leaf, gatherings: [Gathering]) -> Bool {
  any i in 0..gatherings.size {
    any j in i..gatherings.size {
      gatherings[i].has(first)
        and gatherings[j].has(second)
        and (i < j or first.rank() < second.rank())
    }
  }
}

pub spec fn is_front_to_back(listed: [Leaf], gatherings: [Gathering]) -> Bool {
  every j in 0..listed.size {
    every i in 0..j { comes_before(listed[i], listed[j], gatherings) }
  }
}

// So a total that counts such a list counts no leaf twice.
pub proof fn no_leaf_comes_twice(listed: [Leaf], gatherings: Collation) {
  require is_front_to_back(listed, gatherings)
  claim every j in 0..listed.size {
    every i in 0..j { listed[i] != listed[j] }
  }
}

pub fn leaves(gatherings: [Gathering]) -> List<Leaf> {
  claim every leaf: Leaf { result.has(leaf) == is_in_book(leaf, gatherings) }
  claim is_front_to_back(result, gatherings)
  claim result.count(leaf => not leaf.is_plate()) == leaf_count(gatherings)

  var listed = List<Leaf>()
  for at, gathering in gatherings {
    invariant every leaf: Leaf { listed.has(leaf) == is_in_book(leaf, gatherings[..at]) }
    invariant is_front_to_back(listed, gatherings)

    own = gathering.leaves()
    proof follows_on(listed, own, gatherings, at)
    listed.append(own)
  }

  listed
}

// A gathering's leaves come after those of the gatherings before it.
proof fn follows_on(earlier: [Leaf], own: [Leaf], gatherings: [Gathering], at: Int) {
  require 0 <= at < gatherings.size
  require is_front_to_back(earlier, gatherings) and is_in_order(own)
  require every leaf in earlier { is_in_book(leaf, gatherings[..at]) }
  require every leaf in own { gatherings[at].has(leaf) }
  claim is_front_to_back(earlier + own, gatherings)

  prove is_front_to_back(own, gatherings)
  prove every first in earlier {
    every second in own { comes_before(first, second, gatherings) }
  }
}

pub fn Leaf.name(self) -> Text {
  match @addition {
    none => "{@signature}{@number}"
    some(:insert(count)) => "{@signature}{@number}+{count}"
    some(:plate(_, number)) => plate_name(number)
  }
}

pub fn plate_name(number: PlateNumber) -> Text { "Plate {number}" }

pub fn Leaf.is_plate(self) -> Bool { @addition is some(:plate(_, _)) }

// Puts a gathering's contents in order.
pub fn Leaf.rank(self) -> (Int, Int, Int) {
  match @addition {
    some(:plate(:before, plate)) => (@number, 0, plate)
    none => (@number, 1, 0)
    some(:plate(:after, plate)) => (@number, 2, plate)
    some(:insert(count)) => (@number, 3, count)
    some(:plate(:at_end, plate)) => (@number, 4, plate)
  }
}

// Whether it's nothing but its sheets, as they were folded.
pub fn Gathering.is_plain(self) -> Bool { @changes.is_empty() and @plates.is_empty() }

// Whether this is one of the leaves that a check can mark.
pub fn Gathering.has(self, leaf: Leaf) -> Bool { @has_place_for(leaf) and not @is_stub(leaf) }

// This is true of a stub too.
fn Gathering.has_place_for(self, leaf: Leaf) -> Bool {
  leaf.signature == @signature and match leaf.addition {
    none => leaf.number <= @size
    some(:insert(count)) =>
      @changes.any(change => change.number == leaf.number and count <= change.insert_count())
    some(:plate(side, number)) => @plates.any(
      plate => plate.number == number and plate.side == side and plate.beside == leaf.number
    )
  }
}

pub fn LeafChange.insert_count(self) -> Int {
  if @alteration is :inserts(count) { count } else { 0 }
}

pub fn Gathering.is_stub(self, leaf: Leaf) -> Bool { @is_altered(leaf, :cut) }

pub fn Gathering.is_cancel(self, leaf: Leaf) -> Bool { @is_altered(leaf, :cancel) }

fn Gathering.is_altered(self, leaf: Leaf, alteration: Alteration) -> Bool {
  @changes.has(LeafChange { number: leaf.number, alteration })
    and leaf.signature == @signature
    and leaf.addition is none
}

pub fn Gathering.leaf(self, number: Int) -> Leaf {
  require 1 <= number <= @size

  Leaf { signature: @signature, number }
}

// The gathering's leaves, stubs and additions, from front to back.
pub fn Gathering.contents(self) -> List<Leaf> {
  claim every leaf: Leaf { result.has(leaf) == @has_place_for(leaf) }
  claim is_in_order(result)
  claim if @is_plain() { result.size == @size }

  folded = List.filled_by(@size, i => @leaf(i + 1))
  if @is_plain() { return folded }
  unsorted = folded + @inserts() + @plates_as_leaves()
  prove every leaf: Leaf { unsorted.has(leaf) == @has_place_for(leaf) }
  in_order(unsorted)
}

fn in_order(unsorted: [Leaf]) -> List<Leaf> {
  proved require every one in unsorted {
    every other in unsorted { one.signature == other.signature }
  }

  claim every leaf: Leaf { result.has(leaf) == unsorted.has(leaf) }
  claim is_in_order(result)

  Set.of(unsorted).into_list().sorted_by(leaf => leaf.rank())
}

fn Gathering.plates_as_leaves(self) -> List<Leaf> {
  claim every leaf: Leaf {
    result.has(leaf) == (@has_place_for(leaf) and leaf.is_plate())
  }

  @plates.map(plate => {
    Leaf { signature: @signature, number: plate.beside, addition: :plate(plate.side, plate.number) }
  })
}

fn Gathering.inserts(self) -> List<Leaf> {
  claim every leaf: Leaf {
    result.has(leaf) == (@has_place_for(leaf) and leaf.addition is some(:insert(_)))
  }

  @changes.flat_map(change => List.filled_by(change.insert_count(), i => {
    Leaf { signature: @signature, number: change.number, addition: :insert(i + 1) }
  }))
}

pub fn Gathering.leaves(self) -> List<Leaf> {
  claim every leaf: Leaf { result.has(leaf) == @has(leaf) }
  claim is_in_order(result)
  claim if @is_plain() { result.size == @size }

  var listed = @contents()
  if not @changes.is_empty() { listed.retain(leaf => not @is_stub(leaf)) }
  listed
}

pub spec fn is_in_order(listed: [Leaf]) -> Bool {
  every j in 0..listed.size {
    every i in 0..j { listed[i].rank() < listed[j].rank() }
  }
}

// The other half of a leaf's sheet, which may be a stub. A single leaf has none, nor has an
// addition.
pub fn Gathering.partner(self, leaf: Leaf) -> Leaf? {
  require @has_place_for(leaf)
  claim (result is none) == (@size == 1 or leaf.addition is not none)

  // As many leaves come before the one as come after the other.
  claim if result is some(other) {
    @has_place_for(other) and other.addition is none and leaf.number - 1 == @size - other.number
  }

  if @size == 1 or leaf.addition is not none { none } else { @leaf(@size + 1 - leaf.number) }
}

// The leaf that keeps this one in the book, if there is one that could come away.
pub fn Gathering.support(self, leaf: Leaf) -> Leaf? {
  require @has(leaf)

  if leaf.addition is some(:plate(:at_end, _)) { return none }
  if leaf.addition is not none { return Leaf { ..leaf, addition: none } }
  partner = try @partner(leaf)
  if @is_stub(partner) { none } else { partner }
}

// No leaf of a folded sheet is left alone, or shared between two sheets.
pub proof fn leaves_come_in_pairs(gathering: Gathering, leaf: Leaf) {
  require gathering.has_place_for(leaf) and leaf.addition is none and gathering.size > 1
  claim gathering.partner(leaf) is some(other)
    and other != leaf
    and gathering.partner(other) == leaf
}

// Plates, inserts, cancels and stubs never change which leaves pair.
pub proof fn pairs_are_as_folded(gathering: Gathering, number: LeafNumber) {
  require number <= gathering.size

  spec plain = Gathering { signature: gathering.signature, size: gathering.size }
  claim gathering.partner(gathering.leaf(number)) == plain.partner(plain.leaf(number))
}

// The other claims go by `has`, so a slip in it could otherwise hide a plate from them all.
pub proof fn a_check_covers_all_but_stubs(gathering: Gathering, leaf: Leaf) {
  require leaf.signature == gathering.signature

  spec cut = LeafChange { number: leaf.number, alteration: :cut }
  claim gathering.has(leaf) == match leaf.addition {
    none => leaf.number <= gathering.size and not gathering.changes.has(cut)
    some(:insert(nth)) => any change in gathering.changes {
      change.number == leaf.number and change.alteration is :inserts(count) and nth <= count
    }
    some(:plate(side, number)) => any plate in gathering.plates {
      (plate.side, plate.number, plate.beside) == (side, number, leaf.number)
    }
  }
}
