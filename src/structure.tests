// Single leaves, stubs, cancels and inserts, through the page.
import test_tabs { css }
import server/scenarios
import ./bench { at_bench }
import ./main { play }

with scenarios, test_tabs

test "a single leaf has no partner to endanger" {
  play(() => {
    (_, tab, _) = at_bench("π1")
    expect tab.texts(css(".leaf-rows small")) == ["single leaf"]
    tab.click("π1 loose")
    expect tab.texts(css(".totals dd")) == ["0", "", "1", "π1", "0", "", "0", ""]
    expect tab.attribute(css("[data-leaf=π1]"), "data-tip") == "π1 is loose. It has no partner."
    tab.click("Mark as examined")
    tab.click("Review and sign")
    tab.click("Sign as ann")
    expect tab.texts(css(".findings td")) == ["π1", "Loose", "None", ""]
    expect tab.is_visible("π1 · 1 leaf in 1 gathering")
  })
}
