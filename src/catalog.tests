import server/scenarios { TestClient }
import ./account { joined, signed_in }
import ./main { play }

pub fn entry_for(title: state.Title, formula: Formula = "A4 B8") -> Entry {
  Entry { details: Details { stock_number: "No. {title}", title }, formula }
}

// Enters a book, and returns its id.
pub fn enter(
  cataloger: TestClient,
  title: state.Title = "Herbal",
  formula: Formula = "A4 B8",
) -> Text {
  cataloger.send(Server.catalog.add(entry_for(title, formula)))
}

pub fn rewrite(cataloger: TestClient, id: Str, typed: Entry) -> Entry {
  saved = cataloger.send(Server.catalog.entry(id))
  cataloger.send(Server.catalog.update(id, Edit.of(saved, typed)))
}

test "a cataloger enters a book, alters its gatherings and removes it" with scenarios {
  play(() => {
    cat = signed_in("admin")
    id = enter(cat)
    altered = rewrite(cat, id, entry_for("Herbal", "A8 B8 C2"))
    expect altered.formula == "A–B⁸ C²" and cat.send(Server.catalog.entry(id)) == altered
    cat.send(Server.catalog.remove(id, Seen.of(altered)))
    expect cat.send(Server.catalog.entry(id)) fails e and e.kind is :not_found
  })
}

test "an assistant can't enter, edit or remove a book" with scenarios {
  play(() => {
    (id, ann, saved) = (enter(signed_in("admin")), joined("ann"), entry_for("Herbal", "A⁴ B⁸"))
    change = Edit.of(saved, entry_for("Herbal", "A2"))
    expect enter(ann, "Atlas") fails e and e.message.starts_with("Only a cataloger can")
    expect ann.send(Server.catalog.update(id, change)) fails e and e.kind is :forbidden
    expect ann.send(Server.catalog.remove(id, Seen.of(saved))) fails e and e.kind is :forbidden
  })
}

test "a stock number is used once, however it's typed" with scenarios {
  play(() => {
    cat = signed_in("admin")
    (_, atlas) = (enter(cat), enter(cat, "Atlas"))
    expect enter(cat, "HERBAL ") fails e and e.message == "That stock number belongs to “Herbal”."
    expect rewrite(cat, atlas, entry_for("herbal")) fails e and e.message.contains("belongs to")
  })
}

test "a book isn't edited or removed from a screen that's out of date" with scenarios {
  play(() => {
    cat = signed_in("admin")
    (id, stale) = (enter(cat), entry_for("Herbal", "A⁴ B⁸"))
    _ = rewrite(cat, id, entry_for("Herbal", "A2"))
    change = Edit.of(stale, entry_for("Herbal", "A6"))
    expect cat.send(Server.catalog.update(id, change)) fails e and e.code == "changed_elsewhere"
    expect cat.send(Server.catalog.remove(id, Seen.of(stale))) fails e
      and e.code == "changed_elsewhere"
  })
}
