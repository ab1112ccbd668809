// Entering a book with plates, and checking it.
import calls { Edit, Seen }
import tasks
import test_tabs { css }
import server/scenarios { TestClient, becomes_true }
import ../share/plates { kent_formula, kent_plates }
import ./account { joined, signed_in }
import ./catalog { Entry, entry_for, rewrite }
import ./checks { begun, finish, seen_by }
import ./main { play }
import ./books

with scenarios

fn entry_with(formula: Str, typed: Str) -> Entry {
  Entry { ..entry_for("Kent", formula), plates: typed }
}

fn enter_kent(cataloger: TestClient) -> Text {
  cataloger.send(Server.catalog.add(entry_with(kent_formula, kent_plates)))
}

test "a formula can't be changed from under a plate" {
  play(() => {
    cat = signed_in("admin")
    id = cat.send(Server.catalog.add(entry_with("A8(-A1, A4+1)", "after A2: Kent: the coast")))
    saved = cat.send(Server.catalog.entry(id))
    expect saved.plates == "after A2: Kent: the coast"
    expect rewrite(cat, id, Entry { ..saved, formula: each("B8", "A8(-A2)") }) fails e
      and e.message.starts_with("Line 1, “after A2: Kent: the coast”, names a")
  })
}

test "only a cataloger alters plates or changes, and only while the book has no check" {
  play(() => {
    (cat, ann) = (signed_in("admin"), joined("ann"))
    id = enter_kent(cat)
    saved = cat.send(Server.catalog.entry(id))
    (altered, part) = each(
      (Entry { ..saved, plates: saved.plates + "\nat end: Index map" }, "plates"),
      (Entry { ..saved, plates: saved.plates.replace("Dover", "Deal") }, "plates"),
      (Entry { ..saved, plates: "" }, "plates"),
      (Entry { ..saved, formula: "π1 A⁸(-A1) B–C⁸ D⁸(D4+2)" }, "gatherings"),
    )

    expect ann.send(Server.catalog.update(id, Edit.of(saved, altered))) fails e
      and e.kind is :forbidden

    key = begun(ann, id)
    var retitled = entry_with(kent_formula, kent_plates)
    retitled.details.title = "Kent Surveyed"
    expect rewrite(cat, id, retitled) == Entry { ..saved, details: retitled.details }
    expect rewrite(cat, id, altered) fails e
      and e.message == "This book has been checked, so its {part} can't be altered."

    ann.send(Server.checks.discard(Seen.of(seen_by(ann, key).revision)))
    expect rewrite(cat, id, altered) == altered
  })
}

test "if a plate is added as a check begins, the check has it or it's refused" {
  play(() => {
    (cat, ann) = (signed_in("admin"), joined("ann"))
    id = cat.send(Server.catalog.add(entry_with("A²", "")))
    adding = Edit.of(entry_with("A²", ""), entry_with("A²", "at end: Map"))
    plates_seen = simulate(only: [], () => tasks.map_index(2, i => {
      if i == 0 {
        return if cat.post_call(Server.catalog.update(id, adding)).status() == 200 { 1 } else { 0 }
      }

      _ = begun(ann, id)
      ann.send(Server.books.one(id)).gatherings[0].plates.size
    }))

    expect plates_seen[0] == plates_seen[1]
    finish(ann, (id, 1))
    expect cat.send(Server.books.one(id)).gatherings[0].plates.size == plates_seen[1]
  })
}

// ## Through the page

test "the form draws plates and changes as they're typed" with test_tabs {
  play(() => {
    tab = signed_in("admin").open_tab("/books/new")
    tab.type("Title", "Kent")
    tab.type("Stock number", "1")
    tab.type("Gatherings", kent_formula)
    tab.type("Plates", "at end: Table of tides\nbefore A1: Map")
    expect tab.has_text(css(".preview"), "Line 2, “before A1: Map”, names a stub.")
    expect tab.texts(css("figcaption")) == ["π1", "A⁸", "B⁸", "C⁸", "D⁸"]
    tab.click("Add to the register")
    expect tab.is_focused("Plates")

    tab.type("Plates", kent_plates)
    make_up = "π1 A⁸(-A1) B⁸ C⁸(±C3) D⁸(D4+2) · 34 leaves in 5 gatherings, and 4 plates"
    expect tab.texts(css(".preview p")) == [make_up]
    expect ["stub", "cancel", "insert", "plate"].map(kind => tab.count(css(".leaf.{kind}")))
      == [1, 1, 2, 4]
    expect tab.texts(css(".legend li")) == ["Stub", "Cancel", "Insert", "Plate"]
    tab.click("Add to the register")
    expect tab.texts(css("h1")) == ["Kent"] and tab.is_visible(make_up)
    tab.click("Register")
    expect tab.texts(css("td.wide-only")) == ["34"]
  })
}

test "an open form locks its plates when someone begins a check" with test_tabs {
  play(() => {
    cat = signed_in("admin")
    id = enter_kent(cat)
    tab = cat.open_tab("/books/{id}/edit")
    saved = tab.value("Plates")
    tab.type("Plates", "")
    tab.type("Title", "Kent Surveyed")
    _ = begun(joined("ann"), id)
    expect becomes_true(15s, () => tab.has_text(css("form"), "and so are its plates"))
    expect tab.value("Plates") == saved and saved.starts_with("before π1: Portrait\nafter B2")
    expect tab.attribute("Plates", "readonly") is not none
    tab.click("Save")
    expect tab.texts(css("h1")) == ["Kent Surveyed"]
  })
}
