// Comparing checks through the page.
import test_tabs { css }
import server/scenarios
import ../share/condition
import ./helpers { begun, drawn, enter, entry_for, finish, joined, rewrite, signed_in }
import ./main { play }

with scenarios, test_tabs

test "the history sums up each check's changes, and leads to them" {
  play(() => {
    (id, ann) = (enter(signed_in("admin")), joined("ann"))
    finish(ann, begun(ann, id), [("A1", :missing), ("B1", :loose)])
    finish(ann, begun(ann, id))
    finish(ann, begun(ann, id), [("B1", :sound), ("B3", :missing), ("B4", :stained)])
    tab = ann.open_tab("/books/{id}")
    expect tab.texts(css(".history .badge"))
      == ["2 leaves worse, 1 other change", "No leaf changed"]

    tab.click("2 leaves worse, 1 other change")
    expect tab.texts(css(".outcome")) == ["2 leaves worse, 1 other change. Newly endangered: B6."]
    expect tab.texts(css(".changes td")).join("|")
      == "B1|Loose|Sound|Better|B3|Sound|Missing|Worse|B4|Sound|Stained|Worse"
    expect drawn(tab, ".before .endangered") == "B8" and drawn(tab, ".after .endangered") == "B6"
  })
}

test "any two signed checks can be compared, and the earlier always comes first" {
  play(() => {
    (id, ann) = (enter(signed_in("admin")), joined("ann"))
    for name in ["A1", "A2", "B1"] { finish(ann, begun(ann, id), [(name, :stained)]) }
    _ = begun(ann, id)
    tab = ann.open_tab("/books/{id}/compare?from=3&to={each(3, 4, 9)}")
    expect tab.is_visible("Choose two signed checks to compare.")
    tab.type("With", "1")
    expect tab.texts(css(".changes td")).join("|")
      == "A2|Sound|Stained|Worse|B1|Sound|Stained|Worse"

    // The history compares each with the one just before it, and not with the first.
    tab.click("Herbal")
    expect tab.texts(css(".history .badge")) == ["Not signed", "1 leaf worse", "1 leaf worse"]
  })
}

test "a long list of changes is all on one page" {
  play(() => {
    cat = signed_in("admin")
    id = enter(cat, "Herbal", "A64")
    finish(cat, begun(cat, id))
    finish(cat, begun(cat, id), List.filled_by(60, i => ("A{i + 1}", condition.Condition.stained)))
    expect cat.open_tab("/books/{id}/compare").count(css(".changes .leaf-name")) == 60
    expect cat.open_tab("/books/{id}").is_visible("A1, A2, A3, A4, A5, A6 and 54 more")
  })
}

test "a comparison says so if the book has been retitled since its checks were signed" {
  play(() => {
    cat = signed_in("admin")
    id = enter(cat)
    for _ in 0..2 { finish(cat, begun(cat, id)) }
    _ = rewrite(cat, id, entry_for("Atlas"))
    expect cat.open_tab("/books/{id}/compare").has_text(css("main"), "“Herbal”, No. Herbal.")
  })
}

test "each page that prints a signature names the book as it was signed, if that has changed" {
  set_time_limit(2m)
  play(() => {
    cat = signed_in("admin")
    id = enter(cat)
    finish(cat, begun(cat, id))
    var entry = entry_for("Herbal")
    (is_retitled, is_renumbered) = (each(false, true), each(false, true))
    if is_retitled { entry.details.title = "Atlas" }
    if is_renumbered { entry.details.stock_number = "77" }
    _ = rewrite(cat, id, entry)
    finish(cat, begun(cat, id))

    // Only the first check was signed before the change.
    (page, has_first) = each(("checks/1", true), ("checks/2", false), ("compare", true))
    tab = cat.open_tab("/books/{id}/{page}")
    tab.set_printing(true)
    remarks = tab.texts(css("main small")).filter_map(line => {
      line.cut_text("The book was then entered as ").1.map(it => Text(it))
    })

    is_remarked = has_first and (is_retitled or is_renumbered)
    expect remarks == if is_remarked { ["“Herbal”, No. Herbal."] } else { [] }
  })
}
