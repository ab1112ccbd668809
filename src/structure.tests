// Single leaves, stubs, cancels and inserts, through the page.
import test_tabs { css }
import server/scenarios
import ../share/condition { found }
import ./helpers { at_bench, enter, finish, seen_by, signed_in }
import ./main { play }

with scenarios, test_tabs

test "a single leaf has no partner to endanger" {
  play(() => {
    (_, tab, _) = at_bench("π1")
    expect tab.texts(css(".leaf-rows small")) == ["single leaf"]
    tab.click("π1 loose")
    expect tab.texts(css(".totals dd")) == ["0", "", "1", "π1", "0", "", "0", ""]
    expect tab.attribute(css("[data-leaf=π1]"), "data-tip") == "π1 is loose. It has no partner."
    tab.click("Mark as examined")
    tab.click("Review and sign")
    tab.click("Sign as ann")
    expect tab.texts(css(".findings td")) == ["π1", "Loose", "None", ""]
    expect tab.is_visible("π1 · 1 leaf in 1 gathering")
  })
}

test "a stub has a row with nothing to press, and the keys skip it" {
  play(() => {
    (ann, tab, key) = at_bench("A6(-A1, -A3, -A6) B2(-B1)")
    expect tab.texts(css(".leaf-rows .stub .leaf-name")) == ["A1", "A3", "A6"]
    expect tab.count(css(".leaf-rows .stub button")) == 0 and tab.is_visible("with stub A3")
    for name in ["up", "m", "down", "l", "down", "down", "s"] { tab.press(name) }
    expect tab.attribute(css("[data-leaf=A4]"), "data-tip")
      == "A4 is loose. Its partner is the stub of A3."
    for name in ["e", "s"] { tab.press(name) }
    expect seen_by(ann, key).inspection.findings
      == found([("A2", :missing), ("A4", :loose), ("A5", :stained), ("B2", :stained)])
    expect tab.texts(css(".totals dd")) == ["1", "A2", "1", "A4", "2", "A5, B2", "1", "A5"]
  })
}

test "each insert has a row, which the keys reach and which is saved apart from its leaf" {
  play(() => {
    (_, tab, _) = at_bench("A4(A1+2)")
    expect tab.texts(css(".leaf-rows .leaf-name")) == ["A1", "A1+1", "A1+2", "A2", "A3", "A4"]
    for name in ["l", "down", "m", "down", "down", "s"] { tab.press(name) }
    tab.click("Note on A1+2")
    tab.type("What do you see on A1+2?", "Errata")
    tab.click("Save")
    tab.reload()
    expect tab.texts(css(".leaf-rows small"))
      == ["with A4", "insert", "Endangered by A1", "with A3", "with A2", "Endangered by A1"]
    tab.click("Mark as examined")
    tab.click("Review and sign")
    expect tab.texts(css(".findings td")) == [
      "A1", "Loose", "A4, sound", "",
      "A1+1", "Missing", "Beside A1, loose", "",
      "A1+2", "Sound Endangered", "Beside A1, loose", "Errata",
      "A2", "Stained", "A3, sound", "",
      "A4", "Sound Endangered", "A1, loose", "",
    ]
  })
}

test "a signed check says what holds each leaf, be it a stub, a cancel or a plate's leaf" {
  play(() => {
    (ann, tab, key) = at_bench("A4(-A1, ±A2)", "after A3: Map")
    finish(ann, key, [("A3", :loose), ("A4", :missing)])
    tab.reload()
    expect tab.texts(css(".findings td")) == [
      "A2 Cancel (replacement)", "Sound Endangered", "A3, loose", "",
      "A3", "Loose", "A2, sound", "",
      "Plate 1 Map", "Sound Endangered", "Beside A3, loose", "",
      "A4", "Missing", "A1, a stub", "",
    ]

    tips = ["A1", "A2", "Plate 1"].map(
      name => tab.attribute(css("[data-leaf='{name}']"), "data-tip") else ""
    )
    expect tips == [
      "A1 was cut out before the book was issued.",
      "A2, Cancel (replacement), is sound but endangered. Its partner is A3.",
      "Plate 1, Map, is sound but endangered. It lies beside A3.",
    ]
  })
}

test "the sheets still nest around an insert" {
  play(() => {
    cat = signed_in("admin")
    tab = cat.open_tab("/books/{enter(cat, "Herbal", "B4(B1+1)")}")
    expect tab.texts(css(".tile text")) == ["1", "+1", "2", "3", "4"]
    expect [1, 2, 3, 4].map(n => tab.attribute(css("[data-leaf=B{n}] .fold"), "d") else "") == [
      "M0 42 A28 35 0 0 1 28 7",
      "M19 42 A9 7 0 0 1 28 35",
      "M19 42 A9 7 0 0 0 28 49",
      "M0 42 A28 21 0 0 0 28 63",
    ]
  })
}
