// Entering a book with plates, and checking it.
import calls { Edit, Seen }
import tasks
import server/scenarios { TestClient }
import ../share/plates { kent_formula, kent_plates }
import ./account { joined, signed_in }
import ./catalog { Entry, entry_for, rewrite }
import ./checks { begun, finish, seen_by }
import ./main { play }
import ./books

with scenarios

fn entry_with(formula: Str, typed: Str) -> Entry {
  Entry { ..entry_for("Kent", formula), plates: typed }
}

fn enter_kent(cataloger: TestClient) -> Text {
  cataloger.send(Server.catalog.add(entry_with(kent_formula, kent_plates)))
}

test "a formula can't be changed from under a plate" {
  play(() => {
    cat = signed_in("admin")
    id = cat.send(Server.catalog.add(entry_with("A8(-A1, A4+1)", "after A2: Kent: the coast")))
    saved = cat.send(Server.catalog.entry(id))
    expect saved.plates == "after A2: Kent: the coast"
    expect rewrite(cat, id, Entry { ..saved, formula: each("B8", "A8(-A2)") }) fails e
      and e.message.starts_with("Line 1, “after A2: Kent: the coast”, names a")
  })
}

test "only a cataloger alters plates or changes, and only while the book has no check" {
  play(() => {
    (cat, ann) = (signed_in("admin"), joined("ann"))
    id = enter_kent(cat)
    saved = cat.send(Server.catalog.entry(id))
    (altered, part) = each(
      (Entry { ..saved, plates: saved.plates + "\nat end: Index map" }, "plates"),
      (Entry { ..saved, plates: saved.plates.replace("Dover", "Deal") }, "plates"),
      (Entry { ..saved, plates: "" }, "plates"),
      (Entry { ..saved, formula: "π1 A⁸(-A1) B–C⁸ D⁸(D4+2)" }, "gatherings"),
    )

    expect ann.send(Server.catalog.update(id, Edit.of(saved, altered))) fails e
      and e.kind is :forbidden

    key = begun(ann, id)
    var retitled = entry_with(kent_formula, kent_plates)
    retitled.details.title = "Kent Surveyed"
    expect rewrite(cat, id, retitled) == Entry { ..saved, details: retitled.details }
    expect rewrite(cat, id, altered) fails e
      and e.message == "This book has been checked, so its {part} can't be altered."

    ann.send(Server.checks.discard(Seen.of(seen_by(ann, key).revision)))
    expect rewrite(cat, id, altered) == altered
  })
}

test "if a plate is added as a check begins, the check has it or it's refused" {
  play(() => {
    (cat, ann) = (signed_in("admin"), joined("ann"))
    id = cat.send(Server.catalog.add(entry_with("A²", "")))
    adding = Edit.of(entry_with("A²", ""), entry_with("A²", "at end: Map"))
    plates_seen = simulate(only: [], () => tasks.map_index(2, i => {
      if i == 0 {
        return if cat.post_call(Server.catalog.update(id, adding)).status() == 200 { 1 } else { 0 }
      }

      _ = begun(ann, id)
      ann.send(Server.books.one(id)).gatherings[0].plates.size
    }))

    expect plates_seen[0] == plates_seen[1]
    finish(ann, (id, 1))
    expect cat.send(Server.books.one(id)).gatherings[0].plates.size == plates_seen[1]
  })
}
