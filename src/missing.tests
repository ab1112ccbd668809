// What a leaf gets back when Missing comes off.
import test_tabs { BrowserTab, css }
import server/scenarios
import ../share/condition { Condition }
import ./account { signed_in }
import ./books { drawn }
import ./catalog { enter }
import ./checks { begun, finish }
import ./loans { lend, take_back }
import ./main { play }

with scenarios, test_tabs

// The book goes out with these marks, and this is the bench of its return check.
fn checking_in(marks: [(Text, Condition)]) -> BrowserTab {
  cat = signed_in("admin")
  key = lend(cat, enter(cat, "Herbal", "A8"))
  finish(cat, key, marks)
  cat.open_tab("/books/{key.0}/checks/{take_back(cat, key).1}")
}

// The missing, loose, stained and endangered leaves, each after their count.
fn totals(tab: BrowserTab) -> Text { tab.texts(css(".totals dd")).join("|") }

fn review(tab: BrowserTab) {
  tab.click("Mark as examined")
  tab.click("Review and sign")
}

test "pressing Missing twice leaves a leaf as it was, even after a reload" {
  play(() => {
    tab = checking_in([("A3", :loose_and_stained)])
    tab.click("A3 missing")
    expect totals(tab) == "1|A3|0||0||1|A6"
    tab.reload()
    tab.click("A3 missing")
    expect totals(tab) == "0||1|A3|1|A3|1|A6"
    review(tab)
    expect tab.is_visible("Sign as Cataloger")
      and not tab.is_visible("Changed since the last check")
  })
}

test "if Loose takes Missing off, the leaf gets its stain back too" {
  play(() => {
    tab = checking_in([("A2", :stained)])
    for button in ["A2 missing", "A2 loose"] { tab.click(button) }
    expect totals(tab) == "0||1|A2|1|A2|1|A7"
    review(tab)
    tab.click("Sign as Cataloger")
    tab.click("1 leaf worse")
    expect tab.texts(css(".changes td")) == ["A2", "Stained", "Loose Stained", "Worse"]
  })
}

test "a leaf that was missing when the check began has no marks to get back" {
  play(() => {
    cat = signed_in("admin")
    id = enter(cat, "Herbal", "A8")
    finish(cat, begun(cat, id), [("A2", :stained)])
    tab = cat.open_tab("/books/{id}/checks/{begun(cat, id).1}")
    tab.click("A2 missing")
    review(tab)
    tab.click("Sign as Cataloger")
    expect totals(tab) == "1|A2|0||0||1|A7" and drawn(tab, ".stained") == ""

    tab.visit("/books/{id}/checks/{begun(cat, id).1}")
    tab.click("A2 missing")
    review(tab)
    expect tab.texts(css(".changes td")) == ["A2", "Missing", "Sound", "Better"]
  })
}
