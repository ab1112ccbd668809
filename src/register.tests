import calls { Edit }
import test_tabs { BrowserTab, css }
import server/scenarios { TestClient, anonymous, wait }
import ../share/condition { leaf_named }
import ./helpers { enter, finish, handle_of, joined, lend, signed_in, take_back, terms_for }
import ./main { play }

with scenarios, test_tabs

test "the register starts empty, and is closed to visitors" {
  play(() => {
    tab = joined("ann").open_tab("/")
    expect tab.is_visible("No books yet")
    tab.click("Loans")
    expect tab.has_text(css("main"), "No loans yet.")
    expect anonymous().send(Server.register.books()) fails e and e.kind is :signed_out
  })
}

// Leaves a book at each stage, on the fifth of March. Returns Ann, who is checking one back in.
fn busy_shop() -> TestClient {
  (cat, ann) = (signed_in("admin"), joined("ann"))
  _ = enter(cat, "Atlas", "A-C2")
  returned = lend(ann, enter(cat, "Bible"), terms_for("Bath", "2027-03-02"))
  finish(ann, returned, [("A1", :stained)])
  back = take_back(ann, returned)
  _ = ann.send(Server.checks.remark(handle_of(ann, back), Edit.of("", "Spine bumped")))
  finish(ann, back, [("B1", :loose), ("B8", :loose), ("B2", :missing)])
  finish(ann, lend(ann, enter(cat, "Cato"), terms_for("Cork", "2027-03-05")))
  finish(ann, lend(ann, enter(cat, "Dante"), terms_for("Derby", "2027-03-04")))
  sold = lend(ann, enter(cat, "Euclid"), terms_for("Ely"))
  finish(ann, sold, [("A1", :loose)])
  cat.send(Server.loans.set_sold(sold, true))
  returning = lend(ann, enter(cat, "Fables"), terms_for("Frome", "2027-03-01"))
  finish(ann, returning, [("A2", :stained)])
  unfinished = handle_of(ann, take_back(ann, returning))
  ann.send(Server.checks.mark(unfinished, leaf_named("A1"), :missing, true))
  wait(96h)
  ann
}

fn rows(tab: BrowserTab, width: Int) -> List<Text> {
  cells = tab.texts(css("tbody td"))
  List.filled_by(cells.size / width, i => cells[i * width..(i + 1) * width].join(" | "))
}

test "the register says where each book is, and its last signed condition" {
  play(() => {
    tab = busy_shop().open_tab("/")
    expect rows(tab, 5) == [
      "Atlas | No. Atlas | 6 | Not checked yet | ",
      "Bible | No. Bible | 12 | On the shelf | 1 missing 2 loose 1 stained 1 endangered",
      "Cato | No. Cato | 12 | Out Cork | Sound",
      "Dante | No. Dante | 12 | Overdue Derby | Sound",
      "Euclid | No. Euclid | 12 | Sold Ely | 1 loose 1 endangered",
      "Fables | No. Fables | 12 | Being checked ann | 1 stained",
    ]
    expect tab.texts(css(".stats dd")) == ["5", "2", "1 overdue", "1", "1"]
    expect tab.texts(css(".unfinished")) == ["You haven't finished checking Fables."]

    office = signed_in("admin").open_tab("/?search=derby")
    expect office.texts(css(".row-link")) == ["Dante"] and office.count(css(".unfinished")) == 0
  })
}

test "the loans are listed by urgency, and one that's back leads to its changes" {
  play(() => {
    tab = busy_shop().open_tab("/loans")
    expect rows(tab, 5) == [
      "Fables No. Fables | Frome | Mar 1, 2027 | Being checked in | ",
      "Dante No. Dante | Derby | Mar 4, 2027 | 1 day overdue | ",
      "Cato No. Cato | Cork | Mar 5, 2027 | Out | ",
      "Euclid No. Euclid | Ely | Mar 3, 2027 | Sold | ",
      "Bible No. Bible | Bath | Mar 2, 2027 | Back | 3 leaves worse See remarks",
    ]
    tab.click("Bible")
    expect tab.texts(css(".changes .leaf-name")) == ["B1", "B2", "B8"]
    tab.click("Bible")
    expect tab.texts(css(".history i")) == ["Spine bumped"]
  })
}
