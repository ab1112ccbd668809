// What's typed isn't thrown away unasked.
import test_tabs { BrowserTab, css }
import server/scenarios { wait }
import ./bench { at_bench }
import ./checks { seen_by }
import ./main { play }

with scenarios, test_tabs

fn click_outside(tab: BrowserTab) {
  tab.point_at(css("dialog[open]"), -10.0, -10.0)
  tab.pointer_down()
  tab.pointer_up()
  wait(1s)
}

test "a click beside the remarks box leaves it open, and Save keeps the text" {
  play(() => {
    (ann, tab, key) = at_bench()
    tab.click("Add remarks")
    tab.type("Remarks on the binding, plates or anything else", "Upper board now detached")
    click_outside(tab)
    expect tab.is_visible("Save")
    tab.click("Save")
    expect seen_by(ann, key).inspection.remarks == "Upper board now detached"
  })
}
