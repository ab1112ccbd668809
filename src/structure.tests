// Single leaves, stubs, cancels and inserts, through the page.
import test_tabs { css }
import server/scenarios
import ../share/condition { found }
import ./bench { at_bench }
import ./checks { seen_by }
import ./main { play }

with scenarios, test_tabs

test "a single leaf has no partner to endanger" {
  play(() => {
    (_, tab, _) = at_bench("π1")
    expect tab.texts(css(".leaf-rows small")) == ["single leaf"]
    tab.click("π1 loose")
    expect tab.texts(css(".totals dd")) == ["0", "", "1", "π1", "0", "", "0", ""]
    expect tab.attribute(css("[data-leaf=π1]"), "data-tip") == "π1 is loose. It has no partner."
    tab.click("Mark as examined")
    tab.click("Review and sign")
    tab.click("Sign as ann")
    expect tab.texts(css(".findings td")) == ["π1", "Loose", "None", ""]
    expect tab.is_visible("π1 · 1 leaf in 1 gathering")
  })
}

test "a stub has a row with nothing to press, and the keys skip it" {
  play(() => {
    (ann, tab, key) = at_bench("A6(-A1, -A3, -A6) B2(-B1)")
    expect tab.texts(css(".leaf-rows .stub .leaf-name")) == ["A1", "A3", "A6"]
    expect tab.count(css(".leaf-rows .stub button")) == 0 and tab.is_visible("with stub A3")
    for name in ["up", "m", "down", "l", "down", "down", "s"] { tab.press(name) }
    expect tab.attribute(css("[data-leaf=A4]"), "data-tip")
      == "A4 is loose. Its partner is the stub of A3."
    for name in ["e", "s"] { tab.press(name) }
    expect seen_by(ann, key).inspection.findings
      == found([("A2", :missing), ("A4", :loose), ("A5", :stained), ("B2", :stained)])
    expect tab.texts(css(".totals dd")) == ["1", "A2", "1", "A4", "2", "A5, B2", "1", "A5"]
  })
}
