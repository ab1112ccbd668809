// Phrases that several screens use.
import locale
import ../../share/collation { Gathering, Leaf, Plate }
import ../../share/comparison { Outcome }
import ../../share/formula
import ../../src/checks { CheckSummary, Occasion }
import ../../src/loans { LoanView }
import ../../src/state { Borrower }

pub fn dotted(parts: [Text]) -> Text { parts.filter(part => not part.is_blank()).join(" · ") }

pub fn make_up(gatherings: [Gathering]) -> Text {
  leaves = collation.leaf_count(gatherings).with_noun("leaf", "leaves")
  sewn = "{leaves} in {gatherings.size.with_noun("gathering", "gatherings")}"
  count = gatherings.sum(gathering => gathering.plates.size)
  plates = if count == 0 { "" } else { ", and {count.with_noun("plate", "plates")}" }
  "{formula.write(gatherings)} · {sewn}{plates}"
}

// What goes under a leaf's name, if anything: a plate's caption, or a cancel's label.
pub fn gloss(gathering: Gathering, leaf: Leaf) -> Text {
  if leaf.addition is some(:plate(_, number)) {
    return gathering.plates.first_where(plate => plate.number == number)?.caption
      else panic("that plate isn't in this gathering")
  }

  if gathering.is_cancel(leaf) { "Cancel (replacement)" } else { "" }
}

// How a leaf is held in its gathering.
pub fn fastening(gathering: Gathering, leaf: Leaf) -> Text {
  match (leaf.addition, gathering.partner(leaf)) {
    (some(:insert(_)), _) => "insert"
    (some(:plate(:at_end, _)), _) => "at end"
    (some(:plate(side, _)), _) => "{side.words} {gathering.leaf(leaf.number).name()}"
    (none, none) => "single leaf"
    (none, some(partner)) if gathering.is_stub(partner) => "with stub {partner.name()}"
    (none, some(partner)) => "with {partner.name()}"
  }
}

pub fn some_leaves(leaves: [Leaf]) -> Text { first_few(leaves, leaf => leaf.name()) }

pub fn some_plates(plates: [Plate]) -> Text {
  first_few(plates, plate => collation.plate_name(plate.number))
}

const most_named = 6

fn first_few<T>(items: [T], name: fn(T) -> Text) -> Text {
  named = items[..min(items.size, most_named)].map(name).join(", ")
  if items.size > most_named { "{named} and {items.size - most_named} more" } else { named }
}

pub fn check_title(shown: CheckSummary) -> Text {
  "Check {shown.number}: {occasion(shown.occasion)}"
}

// A name can pass from one account to another, so a signature alone doesn't say who made it.
pub fn checker(shown: CheckSummary) -> Text {
  signed = shown.sign_off else return shown.checker
  if signed.name == shown.checker { signed.name } else { "{signed.name} (now {shown.checker})" }
}

pub fn occasion(reason: Occasion) -> Text {
  match reason {
    :shelf => "On the shelf"
    :outgoing(borrower) => "Going to {borrower.name}"
    :returning(borrower) => "Back from {borrower.name}"
  }
}

pub fn place(borrower: Borrower) -> Text {
  match borrower.kind {
    :fair => "at {borrower.name}"
    :customer => "with {borrower.name}"
  }
}

pub fn due(loan: LoanView) -> Text {
  if loan.days_overdue == 0 { return "Due back {locale.date(loan.terms.due)}" }
  overdue(loan.days_overdue)
}

pub fn overdue(days: Int) -> Text { "{days.with_noun("day", "days")} overdue" }

pub fn outcome(counts: Outcome) -> Text {
  worse = counts.worse.with_noun("leaf", "leaves")
  match (counts.worse, counts.changed - counts.worse) {
    (0, 0) => "No leaf changed"
    (0, others) => "{others.with_noun("leaf", "leaves")} changed"
    (_, 0) => "{worse} worse"
    (_, others) => "{worse} worse, {others.with_noun("other change", "other changes")}"
  }
}

pub fn tone(counts: Outcome) -> Literal {
  if counts.worse > 0 { "danger" } else if counts.changed > 0 { "warning" } else { "success" }
}
