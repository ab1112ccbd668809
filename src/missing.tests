// What a leaf gets back when Missing comes off.
import test_tabs { BrowserTab, css }
import server/scenarios { kill, start, wait }
import ../share/condition { Flaw, leaf_named }
import ./checks
import ./helpers {
  at_bench, begun, drawn, enter, finish, handle_of, open_check, seen_by, signed_in, totals,
}
import ./main { play }

with scenarios, test_tabs

fn review(tab: BrowserTab) {
  tab.click("Mark as examined")
  tab.click("Review and sign")
}

test "pressing Missing twice leaves a leaf as it was, even after a reload" {
  play(() => {
    (_, tab, _) = at_bench("A8", went_out_with: [("A3", :loose_and_stained)])
    tab.click("A3 missing")
    expect totals(tab) == "1|A3|0||0||1|A6"
    tab.reload()
    tab.click("A3 missing")
    expect totals(tab) == "0||1|A3|1|A3|1|A6"
    review(tab)
    expect tab.is_visible("Sign as ann") and not tab.is_visible("Changed since the last check")
  })
}

test "if Loose takes Missing off, the leaf gets its stain back too" {
  play(() => {
    (_, tab, _) = at_bench("A8", went_out_with: [("A2", :stained)])
    for button in ["A2 missing", "A2 loose"] { tab.click(button) }
    expect totals(tab) == "0||1|A2|1|A2|1|A7"
    review(tab)
    tab.click("Sign as ann")
    tab.click("1 leaf worse")
    expect tab.texts(css(".changes td")) == ["A2", "Stained", "Loose Stained", "Worse"]
  })
}

test "another device gets back the marks that were made in this check, and shows them at once" {
  play(() => {
    (ann, laptop, key) = at_bench("A8", went_out_with: [("A3", :loose)])
    for button in ["A3 loose", "A3 stained", "A3 missing"] { laptop.click(button) }
    phone = open_check(ann, key, "phone")
    (button, expected) = each(
      ("A3 missing", "0||0||1|A3|0|"),
      ("A3 stained", "0||0||1|A3|0|"),
      ("A3 loose", "0||1|A3|1|A3|1|A6"),
    )

    phone.set_network(:late_request(5s))
    phone.click(button)
    expect totals(phone) == expected
    wait(20s)
    expect totals(phone) == expected and totals(laptop) == expected
  })
}

test "a leaf that was missing when the check began has no marks to get back" {
  play(() => {
    cat = signed_in("admin")
    id = enter(cat, "Herbal", "A8")
    finish(cat, begun(cat, id), [("A2", :stained)])
    tab = open_check(cat, begun(cat, id))
    tab.click("A2 missing")
    review(tab)
    tab.click("Sign as Cataloger")
    expect totals(tab) == "1|A2|0||0||1|A7" and drawn(tab, ".stained") == ""

    tab.visit("/books/{id}/checks/{begun(cat, id).1}")
    tab.click("A2 missing")
    review(tab)
    expect tab.texts(css(".changes td")) == ["A2", "Missing", "Sound", "Better"]
  })
}

// A leaf as NOTES.md has it: Missing hides its other marks, which are lost if it's signed that way.
data PlainLeaf { is_missing: Bool = false, is_loose: Bool = false, is_stained: Bool = false }

fn PlainLeaf.press(edit self, flaw: Flaw, is_on: Bool) {
  if flaw == :missing { @is_missing = is_on }
  if flaw == :missing or (@is_missing and not is_on) { return }
  @is_missing = false
  if flaw == :loose { @is_loose = is_on } else { @is_stained = is_on }
}

fn PlainLeaf.shown(self) -> List<Bool> {
  [@is_missing, @is_loose and not @is_missing, @is_stained and not @is_missing]
}

type Side = front | back
type Step = press(Side, Flaw, Bool) | sign_and_begin | restart
type Steps = List<Step> where it.size <= 10

// A press says whether its flaw is on, so these include repeats, and presses from an old screen.
test "after any presses, each leaf has the marks that the plain rule gives it" (steps: Steps) {
  set_time_limit(3m)
  play(() => {
    cat = signed_in("admin")
    var key = begun(cat, enter(cat, "Herbal", "A2")), leaves = [PlainLeaf {}, PlainLeaf {}]
    leaf_names = ["A1", "A2"]

    // Each run begins with marks to lose, and ends by asking for them back.
    first: List<Step> = [:press(:front, :loose, true), :press(:back, :stained, true)]
    covering = Side.all.map(side => Step.press(side, :missing, true))
    uncovering = Side.all.map(side => Step.press(side, :missing, false))
    for step in first + covering + steps + uncovering {
      match step {
        :press(side, flaw, is_on) => {
          leaf = leaf_named(leaf_names[Int(side)])
          cat.send(Server.checks.mark(handle_of(cat, key), leaf, flaw, is_on))
          leaves[Int(side)].press(flaw, is_on)
        }
        :sign_and_begin => {
          finish(cat, key)
          key = begun(cat, key.0)
          for edit leaf in leaves {
            if leaf.is_missing { leaf = PlainLeaf { is_missing: true } }
          }
        }
        :restart => {
          kill()
          start([])
        }
      }

      saved = seen_by(cat, key).inspection.findings
      for i, name in leaf_names {
        marked = saved.at(leaf_named(name)).condition
        expect Flaw.all.map(flaw => marked.has(flaw)) == leaves[i].shown()
      }
    }
  })
}
