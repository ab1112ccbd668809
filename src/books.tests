import test_tabs { css }
import server/scenarios
import ../share/condition { leaf_named }
import ./helpers {
  begun, drawn, enter, entry_for, finish, handle_of, joined, open_check, rewrite, signed_in,
}
import ./main { play }

test "a book is drawn with each leaf meeting its partner at a fold" with scenarios, test_tabs {
  play(() => {
    _ = enter(signed_in("admin"), "Herbal", "A-B4 C2")
    tab = joined("ann").open_tab("/")
    tab.click("Herbal")
    expect tab.is_visible("A–B⁴ C² · 10 leaves in 3 gatherings")
    expect tab.texts(css("figcaption")) == ["A⁴", "B⁴", "C²"] and tab.count(css(".leaf")) == 10

    // B1 and B4 start from one point on the spine, and B2 and B3 from another inside it.
    folds = [1, 2, 3, 4].map(n => tab.attribute(css("[data-leaf=B{n}] .fold"), "d") else "")
    expect folds == [
      "M0 28 A28 21 0 0 1 28 7",
      "M19 28 A9 7 0 0 1 28 21",
      "M19 28 A9 7 0 0 0 28 35",
      "M0 28 A28 21 0 0 0 28 49",
    ]
  })
}

test "a book's condition is that of its last signed check" with scenarios, test_tabs {
  play(() => {
    (id, ann) = (enter(signed_in("admin")), joined("ann"))
    finish(ann, begun(ann, id), [("A1", :missing)])
    finish(ann, begun(ann, id), [("B3", :loose_and_stained), ("B6", :stained)])
    ann.send(Server.checks.mark(handle_of(ann, begun(ann, id)), leaf_named("B1"), :missing, true))

    tab = ann.open_tab(each("/books/{id}", "/books/{id}/checks/2"))
    expect tab.texts(css(".totals dd")) == ["1", "A1", "1", "B3", "2", "B3, B6", "2", "A4, B6"]
    expect tab.texts(css(".findings td")) == [
      "A1", "Missing", "A4, sound", "",
      "A4", "Sound Endangered", "A1, missing", "",
      "B3", "Loose Stained", "B6, stained", "",
      "B6", "Stained Endangered", "B3, loose and stained", "",
    ]
    expect [".missing", ".loose", ".stained", ".endangered"].map(name => drawn(tab, name))
      == ["A1", "B3", "B3 B6", "A4 B6"]
  })
}

test "someone else's check can be watched, and a cataloger can discard it"
    with scenarios, test_tabs {
  play(() => {
    cat = signed_in("admin")
    address = "/books/{enter(cat)}"
    joined("ann").open_tab(address).click("Check on the shelf")
    (bo, office) = (joined("bo").open_tab(address), cat.open_tab(address))
    bo.click("See how far it's got")
    expect bo.has_text(css("main"), "ann has examined 0 of 2")
      and not bo.is_visible("Discard this check")
    office.click("See how far it's got")
    office.click("Discard this check")
    office.click("Discard it")
    expect office.address() == address and office.is_visible("Check on the shelf")
  })
}

test "a signed check says so if the book has been retitled since" with scenarios, test_tabs {
  play(() => {
    cat = signed_in("admin")
    id = enter(cat)
    finish(cat, begun(cat, id))
    tab = open_check(cat, (id, 1))
    expect tab.is_visible("Every leaf is present and sound.")
      and not tab.has_text(css(".seal"), "entered as")
    _ = rewrite(cat, id, entry_for("Herball"))
    tab.reload()
    expect tab.has_text(css(".seal"), "The book was then entered as “Herbal”, No. Herbal.")
  })
}
