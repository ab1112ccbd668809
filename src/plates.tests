// Entering a book with plates, and checking it.
import calls { Edit }
import tasks
import test_tabs { BrowserTab, css }
import server/scenarios
import ../share/collation { Leaf }
import ../share/plates { kent_formula, kent_plates }
import ./books
import ./catalog { Entry }
import ./checks
import ./helpers {
  at_bench, begun, discard_check, enter, entry_for, entry_of, examine_all, finish, fixed_formula,
  handle_of, joined, kent_entry, lend, only_captions, open_check, open_shop, rewrite, seen_by,
  signed_in, take_back, totals,
}
import ./main { play }

with scenarios

test "a formula can't be changed from under a plate" {
  play(() => {
    cat = signed_in("admin")
    id = enter(cat, "Kent", "A8(-A1, A4+1)", "after A2: Kent: the coast")
    saved = entry_of(cat, id)
    expect saved.plates == "after A2: Kent: the coast"
    expect rewrite(cat, id, Entry { ..saved, formula: each("B8", "A8(-A2)") }) fails e
      and e.message.starts_with("Line 1, “after A2: Kent: the coast”, names a")
  })
}

test "only a cataloger alters plates or changes, and only while the book has no check" {
  play(() => {
    (cat, ann, id) = open_shop(kent_entry)
    saved = entry_of(cat, id)
    (altered, refusal) = each(
      (Entry { ..saved, plates: saved.plates + "\nat end: Index map" }, only_captions),
      (Entry { ..saved, plates: saved.plates.replace("B2", "B3") }, only_captions),
      (Entry { ..saved, plates: "" }, only_captions),
      (Entry { ..saved, formula: "π1 A⁸(-A1) B–C⁸ D⁸(D4+2)" }, fixed_formula),
    )

    expect ann.send(Server.catalog.update(id, Edit.of(saved, altered))) fails e
      and e.kind is :forbidden

    key = begun(ann, id)
    var retitled = copy kent_entry
    retitled.details.title = "Kent Surveyed"
    expect rewrite(cat, id, retitled) == Entry { ..saved, details: retitled.details }
    expect rewrite(cat, id, altered) fails e and e.message == refusal

    discard_check(ann, key)
    expect rewrite(cat, id, altered) == altered
  })
}

test "a book that was signed with no plates keeps its pairs, and can't be given any" {
  play(() => {
    cat = signed_in("admin")
    id = enter(cat, "Kent", "π2 A8")
    key = begun(cat, id)
    cat.send(
      Server.checks.mark(handle_of(cat, key), Leaf { signature: "π", number: 1 }, :missing, true)
    )
    finish(cat, key)
    gatherings = cat.send(Server.books.one(id)).gatherings
    expect seen_by(cat, key).inspection.findings.endangered(gatherings).map(it => it.name())
      == ["π2"]
    expect entry_of(cat, id) == entry_for("Kent", "π² A⁸")
    expect rewrite(cat, id, entry_for("Kent", "π² A⁸", "at end: Map")) fails e
      and e.message == only_captions
  })
}

test "if a plate is added as a check begins, the check has it or it's refused" {
  play(() => {
    (cat, ann) = (signed_in("admin"), joined("ann"))
    id = enter(cat, "Kent", "A²")
    adding = Edit.of(entry_for("Kent", "A²"), entry_for("Kent", "A²", "at end: Map"))
    plates_seen = simulate(only: [], () => tasks.map_index(2, i => {
      if i == 0 {
        return if cat.post_call(Server.catalog.update(id, adding)).status() == 200 { 1 } else { 0 }
      }

      _ = begun(ann, id)
      ann.send(Server.books.one(id)).gatherings[0].plates.size
    }))

    expect plates_seen[0] == plates_seen[1]
    finish(ann, (id, 1))
    expect cat.send(Server.books.one(id)).gatherings[0].plates.size == plates_seen[1]
  })
}

// ## Through the page

test "the form draws plates and changes as they're typed" with test_tabs {
  play(() => {
    tab = signed_in("admin").open_tab("/books/new")
    tab.type("Title", "Kent")
    tab.type("Stock number", "1")
    tab.type("Gatherings", kent_formula)
    tab.type("Plates", "at end: Table of tides\nbefore A1: Map")
    expect tab.has_text(css(".preview"), "Line 2, “before A1: Map”, names a stub.")
    expect tab.texts(css("figcaption")) == ["π1", "A⁸", "B⁸", "C⁸", "D⁸"]
    tab.click("Add to the register")
    expect tab.is_focused("Plates")

    tab.type("Plates", kent_plates)
    make_up = "π1 A⁸(-A1) B⁸ C⁸(±C3) D⁸(D4+2) · 34 leaves in 5 gatherings, and 4 plates"
    expect tab.texts(css(".preview p")) == [make_up]
    expect ["stub", "cancel", "insert", "plate"].map(kind => tab.count(css(".leaf.{kind}")))
      == [1, 1, 2, 4]
    expect tab.texts(css(".legend li")) == ["Stub", "Cancel", "Insert", "Plate"]
    tab.click("Add to the register")
    expect tab.texts(css("h1")) == ["Kent"] and tab.is_visible(make_up)
    tab.click("Register")
    expect tab.texts(css("td.wide-only")) == ["34"]
  })
}

// Turns to a gathering, and presses these buttons.
fn press(tab: BrowserTab, signature: Str, buttons: [Str]) {
  tab.click(signature)
  for button in buttons { tab.click(button) }
}

test "each plate has a row on the bench, with its caption, and a cancel is labelled"
    with test_tabs {
  play(() => {
    (_, tab, _) = at_bench(kent_formula, kent_plates)
    expect totals(tab) == "0||0||0||0|"
    expect tab.texts(css(".leaf-rows small")) == ["before π1", "single leaf"]
    tab.click("C")
    expect tab.texts(css(".leaf-rows li:nth-child(3) .gloss")) == ["Cancel (replacement)"]
    tab.click("D")
    expect tab.texts(css(".leaf-rows .leaf-name")).join(", ")
      == "D1, D2, D3, D4, Plate 3, D4+1, D4+2, D5, D6, D7, D8, Plate 4"
    expect tab.texts(css(".leaf-rows small")).join(", ")
      == "with D8, with D7, with D6, with D5, after D4, insert, insert, with D4, with D3, with D2, with D1, at end"
    expect tab.texts(css(".leaf-rows .gloss")) == ["Map of Kent", "Table of tides"]
  })
}

test "the keys reach a plate, and a note on it is reviewed with its caption" with test_tabs {
  play(() => {
    (_, tab, _) = at_bench(kent_formula, kent_plates)
    for name in ["s", "e", "e", "down", "down", "n"] { tab.press(name) }
    tab.type("What do you see on Plate 2?", "Cropped")
    tab.click("Save")
    tab.focus(css(".leaf-rows .current"))
    for name in ["e", "e", "e"] { tab.press(name) }
    tab.click("Review and sign")
    expect tab.texts(css(".review .findings td")) == [
      "Plate 1 Portrait", "Stained", "Beside π1, sound", "",
      "Plate 2 View of Dover", "Sound", "Beside B2, sound", "Cropped",
    ]
  })
}

test "a plate that's lost on loan is listed as worse, and carried over" with test_tabs {
  play(() => {
    (_, ann, id) = open_shop(kent_entry)
    loan = lend(ann, id)
    dover = Leaf { signature: "B", number: 2, addition: :plate(:after, 2) }
    ann.send(Server.checks.mark(handle_of(ann, loan), dover, :stained, true))
    finish(ann, loan)

    back = take_back(ann, loan)
    tab = open_check(ann, back)
    press(tab, "B", ["Plate 2 missing", "Plate 2 missing"])
    press(tab, "D", ["Plate 3 missing"])
    examine_all(ann, back)
    tab.reload()
    tab.click("Review and sign")
    lost: List<Text> = ["Plate 3 Map of Kent", "Sound", "Missing", "Worse"]
    expect tab.texts(css(".review .changes td")) == lost
    tab.click("Sign as ann")
    expect totals(tab) == "1|Plate 3|0||1|Plate 2|0|"
    tab.click("1 leaf worse")
    expect tab.texts(css(".changes td")) == lost
    tab.click("Loans")
    expect tab.is_visible("1 leaf worse")

    tab.visit("/books/{id}/checks/{begun(ann, id).1}")
    expect totals(tab) == "1|Plate 3|0||1|Plate 2|0|"
  })
}

test "a plate and the inserts are endangered by their leaf, and by nothing else" with test_tabs {
  play(() => {
    (_, tab, _) = at_bench(kent_formula, kent_plates)
    press(tab, "D", ["D4 loose"])
    expect totals(tab) == "0||1|D4|0||4|Plate 3, D4+1, D4+2, D5"
    press(tab, "D", ["D4+1 missing"])
    expect totals(tab) == "1|D4+1|1|D4|0||3|Plate 3, D4+2, D5"
    press(tab, "D", ["D4+1 missing", "D4 loose", "D5 missing", "D8 missing"])
    expect totals(tab) == "2|D5, D8|0||0||2|D1, D4"
  })
}

test "a single leaf endangers only its plate, and a cancel pairs as any leaf" with test_tabs {
  play(() => {
    (_, tab, _) = at_bench(kent_formula, kent_plates)
    marks = [("π", "π1 missing"), ("A", "A8 missing"), ("C", "C6 loose")]
    for (signature, button) in marks { press(tab, signature, [button]) }
    expect totals(tab) == "2|π1, A8|1|C6|0||2|Plate 1, C3"
    for (signature, button) in marks { press(tab, signature, [button]) }
    press(tab, "C", ["C3 missing"])
    press(tab, "π", ["Plate 1 missing"])
    expect totals(tab) == "2|Plate 1, C3|0||0||1|C6"
  })
}

test "an atlas is entered, checked, signed and compared on a phone" with test_tabs {
  set_time_limit(3m)
  play(() => {
    cat = signed_in("admin")
    tab = cat.open_tab("/books/new")
    tab.resize(360, 740)
    lines = List.filled_by(501, i => "at end: {"Map{i + 1}".pad_end(100, 'x')}")
    tab.type("Title", "Atlas")
    tab.type("Stock number", "1")
    tab.type("Gatherings", "A-Z8")
    tab.paste("Plates", lines.join("\n"))
    tab.click("Add to the register")
    expect tab.has_text(css("form"), "is one too many") and fits(tab)
    tab.type("Plates", "")
    tab.paste("Plates", lines[..500].join("\n"))
    expect fits(tab)
    tab.click("Add to the register")
    expect tab.is_visible("A–Z⁸ · 184 leaves in 23 gatherings, and 500 plates") and fits(tab)

    // The drawing wraps, and isn't shrunk.
    expect tab.count(css(".plate[data-leaf]")) == 500
    expect tab.bounding_boxes(css(".tile svg")).all(drawn => drawn.height == 80.0)

    id = tab.address().trim_prefix("/books/")
    finish(cat, begun(cat, id))
    tab.visit("/books/{id}/checks/{begun(cat, id).1}")
    press(tab, "Z", ["Z8 loose", "Plate 500 missing"])
    expect totals(tab) == "1|Plate 500|1|Z8|0||1|Z1" and fits(tab)
    last_row = ".leaf-rows li:last-child"
    expect not tab.overflows_horizontally(css("{last_row} p"))
    (row, line) =
      (tab.bounding_box(css(last_row)), tab.bounding_box(css("[data-leaf='Plate 500'] .blade")))
    expect row.y < line.y < row.y + 48.0

    examine_all(cat, (id, 2))
    tab.reload()
    tab.click("Review and sign")
    expect fits(tab) and not tab.overflows_horizontally(css(".review"))
    tab.click("Sign as Cataloger")
    expect tab.is_visible("Signed by Cataloger") and fits(tab)
    tab.click("2 leaves worse")
    expect tab.texts(css(".outcome")) == ["2 leaves worse. Newly endangered: Z1."] and fits(tab)
  })
}

fn fits(tab: BrowserTab) -> Bool { not tab.overflows_horizontally(css("html")) }

test "stubs, cancels, inserts and plates each have their own shape, which a printout's key gives"
    with test_tabs {
  play(() => {
    (cat, _, id) = open_shop(kent_entry)
    tab = cat.open_tab("/books/{id}")
    tab.set_printing(true)
    expect tab.texts(css(".legend li"))
      == ["Missing", "Loose", "Stained", "Endangered", "Stub", "Cancel", "Insert", "Plate"]
    kinds = ["stained", "stub", "cancel", "insert", "plate"]
    expect Set.of(kinds.map(kind => tab.attribute(css(".sample.{kind} .blade"), "d"))).size == 5
    expect [
      ".stub[data-leaf=A1]",
      ".cancel[data-leaf=C3]",
      ".insert[data-leaf='D4+2']",
      ".plate[data-leaf='Plate 4']",
    ].all(drawn => tab.count(css(drawn)) == 1)
  })
}
