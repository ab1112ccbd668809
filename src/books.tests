import test_tabs { css }
import server/scenarios { anonymous }
import ./account { joined, signed_in }
import ./catalog { enter }
import ./main { play }

test "the register starts empty, and is closed to visitors" with scenarios, test_tabs {
  play(() => {
    expect joined("ann").open_tab("/").is_visible("No books yet")
    expect anonymous().send(Server.books.list()) fails e and e.kind is :signed_out
  })
}

test "a book is drawn with each leaf meeting its partner at a fold" with scenarios, test_tabs {
  play(() => {
    _ = enter(signed_in("admin"), "Herbal", "A-B4 C2")
    tab = joined("ann").open_tab("/")
    tab.click("Herbal")
    expect tab.is_visible("A–B⁴ C² · 10 leaves in 3 gatherings")
    expect tab.texts(css("figcaption")) == ["A⁴", "B⁴", "C²"] and tab.count(css(".leaf")) == 10

    // B1 and B4 start from one point on the spine, and B2 and B3 from another inside it.
    folds = [1, 2, 3, 4].map(n => tab.attribute(css("[data-leaf=B{n}] .fold"), "d") else "")
    expect folds == [
      "M0 28 A28 21 0 0 1 28 7",
      "M19 28 A9 7 0 0 1 28 21",
      "M19 28 A9 7 0 0 0 28 35",
      "M0 28 A28 21 0 0 0 28 49",
    ]
  })
}
