import test_tabs { css }
import server/scenarios
import ./helpers { enter, entry_for, entry_of, joined, rewrite, signed_in }
import ./main { play }

test "a cataloger enters a book, alters its gatherings and removes it" with scenarios {
  play(() => {
    cat = signed_in("admin")
    id = enter(cat)
    altered = rewrite(cat, id, entry_for("Herbal", "A8 B8 C2"))
    expect altered.formula == "A–B⁸ C²" and entry_of(cat, id) == altered
    cat.send(Server.catalog.remove(id, Seen.of(altered)))
    expect entry_of(cat, id) fails e and e.kind is :not_found
  })
}

test "an assistant can't enter, edit or remove a book" with scenarios {
  play(() => {
    (id, ann, saved) = (enter(signed_in("admin")), joined("ann"), entry_for("Herbal", "A⁴ B⁸"))
    change = Edit.of(saved, entry_for("Herbal", "A2"))
    expect enter(ann, "Atlas") fails e and e.message.starts_with("Only a cataloger can")
    expect ann.send(Server.catalog.update(id, change)) fails e and e.kind is :forbidden
    expect ann.send(Server.catalog.remove(id, Seen.of(saved))) fails e and e.kind is :forbidden
  })
}

test "a stock number is used once, however it's typed" with scenarios {
  play(() => {
    cat = signed_in("admin")
    (_, atlas) = (enter(cat), enter(cat, "Atlas"))
    expect enter(cat, "HERBAL ") fails e and e.message == "That stock number belongs to “Herbal”."
    expect rewrite(cat, atlas, entry_for("herbal")) fails e and e.message.contains("belongs to")
  })
}

test "a book isn't edited or removed from a screen that's out of date" with scenarios {
  play(() => {
    cat = signed_in("admin")
    (id, stale) = (enter(cat), entry_for("Herbal", "A⁴ B⁸"))
    _ = rewrite(cat, id, entry_for("Herbal", "A2"))
    change = Edit.of(stale, entry_for("Herbal", "A6"))
    expect cat.send(Server.catalog.update(id, change)) fails e and e.code == "changed_elsewhere"
    expect cat.send(Server.catalog.remove(id, Seen.of(stale))) fails e
      and e.code == "changed_elsewhere"
  })
}

test "a formula that outgrows the limit when it's written can still be saved as it is"
    with scenarios {
  play(() => {
    cat = signed_in("admin")
    cancels = collation.leaves(formula.parse("A-Z64")).map(leaf => "±{leaf.name()}")
    id = enter(
      cat,
      "Herbal",
      "A-Z64({(cancels + cancels.map(it => it.replace("±", "") + "+1")[..400]).join(",")})",
    )
    written = entry_of(cat, id).formula
    expect written.char_count() > 10_000
    expect rewrite(cat, id, entry_for("Herball", written)).formula == written

    too_long = "Keep the formula to 10,000 characters."
    expect rewrite(cat, id, entry_for("Herball", written + " 2A2")) fails e
      and e.message == too_long
    expect enter(cat, "Atlas", "A2".pad_end(10_001)) fails e and e.message == too_long
    _ = enter(cat, "Atlas", "A2".pad_end(10_000))
  })
}

// ## Through the page

test "the form draws a book as it's typed, and explains a mistake" with scenarios, test_tabs {
  play(() => {
    cat = signed_in("admin")
    (_, tab) = (enter(cat), cat.open_tab("/"))
    tab.click("Enter a book")
    tab.type("Title", "Atlas")
    tab.type("Stock number", "No. Herbal")
    tab.type("Gatherings", "H-K7")
    tab.click("Add to the register")
    expect tab.is_visible("That stock number belongs to “Herbal”.")
      and tab.is_focused("Stock number")
    tab.type("Stock number", "2")
    tab.click("Add to the register")
    expect tab.has_text(css(".preview"), "needs an even number") and tab.is_focused("Gatherings")

    tab.type("Gatherings", "H-K8")
    expect tab.texts(css("figcaption")) == ["H⁸", "I⁸", "K⁸"]
    tab.click("Add to the register")
    expect tab.texts(css("h1")) == ["Atlas"] and tab.is_visible("H–K⁸ · 24 leaves in 3 gatherings")
  })
}

test "only a cataloger is offered the forms that edit and remove a book" with scenarios, test_tabs {
  play(() => {
    cat = signed_in("admin")
    address = "/books/{enter(cat)}"
    expect not joined("ann").open_tab(address).is_visible("Edit")

    tab = cat.open_tab(address)
    tab.click("Edit")
    tab.type("Gatherings", "A2")
    tab.click("Save")
    expect tab.address() == address and tab.is_visible("A² · 2 leaves in 1 gathering")
    tab.click("Edit")
    tab.click("Remove this book")
    tab.click("Remove")
    expect tab.is_visible("No books yet")
  })
}
