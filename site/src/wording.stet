// Phrases that several screens use.
import ../../share/collation { Gathering, Leaf }
import ../../share/formula

pub fn dotted(parts: [Text]) -> Text { parts.filter(part => not part.is_blank()).join(" · ") }

pub fn make_up(gatherings: [Gathering]) -> Text {
  leaves = collation.leaf_count(gatherings).with_noun("leaf", "leaves")
  "{formula.write(gatherings)} · {leaves} in {gatherings.size.with_noun("gathering", "gatherings")}"
}

const most_leaves_named = 6

pub fn some_leaves(leaves: [Leaf]) -> Text {
  named = leaves[..min(leaves.size, most_leaves_named)].map(leaf => leaf.name()).join(", ")
  if leaves.size > most_leaves_named {
    "{named} and {leaves.size - most_leaves_named} more"
  } else {
    named
  }
}
