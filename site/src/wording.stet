// Phrases that several screens use.
import ../../share/collation { Gathering }
import ../../share/formula

pub fn dotted(parts: [Text]) -> Text { parts.filter(part => not part.is_blank()).join(" · ") }

pub fn make_up(gatherings: [Gathering]) -> Text {
  leaves = collation.leaf_count(gatherings).with_noun("leaf", "leaves")
  "{formula.write(gatherings)} · {leaves} in {gatherings.size.with_noun("gathering", "gatherings")}"
}
