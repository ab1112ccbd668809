// Correcting a plate's caption once its book has a check: which saves are accepted, and that the
// form and the bench follow them. captions_as_signed.tests and captions_in_review.tests have what a
// signed check and the review then show.
import calls { Edit, Seen }
import test_tabs { BrowserTab, css }
import server/scenarios { TestClient, becomes_true, kill, start, wait }
import ../share/collation { Leaf }
import ../share/condition { Flaw }
import ../share/plates { kent_formula }
import ./books
import ./catalog { Entry }
import ./checks
import ./helpers {
  begun, discard_check, entry_for, entry_of, finish, fixed_formula, handle_of, lend, only_captions,
  open_check, open_shop, retype, rewrite, seen_by, take_back, terms_for,
}
import ./main { play }

with scenarios

pub const hasty = """
  before π1: Portrait
  after B2: Veiw of Dover
  after D4: Map of Kent
  at end: Table of tides
  at end: Table of fares
  """

pub const hasty_kent = entry_for("Kent", kent_formula, hasty)

pub const dover = Leaf { signature: "B", number: 2, addition: :plate(:after, 2) }
pub const tides = Leaf { signature: "D", number: 8, addition: :plate(:at_end, 4) }

pub fn corrected() -> Text { hasty.replace("Veiw", "View") }

pub fn tables_exchanged() -> Text {
  lines = hasty.lines()
  [0, 1, 2, 4, 3].map(i => lines[i]).join("\n")
}

// Ann makes the book's next check, and marks this plate in it.
pub fn sign_with(ann: TestClient, id: Str, plate: Leaf, flaw: Flaw) {
  key = begun(ann, id)
  ann.send(Server.checks.mark(handle_of(ann, key), plate, flaw, true))
  finish(ann, key)
}

test "a save that adds, removes or moves a plate, or alters the formula, is refused whole" {
  play(() => {
    (cat, ann, id) = open_shop(hasty_kent)
    key = begun(ann, id)
    if each(false, true) { finish(ann, key) }
    saved = entry_of(cat, id)
    var retitled = copy saved
    retitled.details.title = "Kent Surveyed"
    altered: List<Text> = [
      hasty + "\nat end: Index",
      hasty.replace("before π1: Portrait\n", ""),
      hasty.replace("after B2", "after B3"),
      hasty.replace("after B2", "before B2"),
      hasty.replace("after B2", "before B3"),
      hasty.replace("after B2", "after C2"),
      hasty.replace("at end: Table of tides", "after D8: Table of tides"),
      corrected().replace("after D4", "at end"),
    ]
    for lines in altered {
      expect rewrite(cat, id, Entry { ..retitled, plates: lines }) fails e
        and e.message == only_captions
    }

    uncancelled = Entry { ..retitled, formula: "π1 A-D8 (D4+2, -A1)", plates: corrected() }
    expect rewrite(cat, id, uncancelled) fails e and e.message == fixed_formula
    expect entry_of(cat, id) == saved
  })
}

test "a corrected caption has 1 to 100 characters, and can have a colon" {
  play(() => {
    (cat, ann, id) = open_shop(hasty_kent)
    _ = begun(ann, id)
    for caption in ["", "𝔞".repeat(101)] {
      expect retype(cat, id, hasty.replace("Veiw of Dover", caption)) fails e
        and e.message.starts_with("Line 2, ")
        and e.message.ends_with("needs a caption of 1 to 100 characters.")
    }

    for caption in ["𝔞".repeat(100), "Dover: the castle"] {
      _ = retype(cat, id, hasty.replace("Veiw of Dover", caption))
      expect ann.send(Server.books.one(id)).gatherings[2].plates[0].caption == caption
    }
  })
}

test "lines are matched to the plates in the book's order, and the marks stay where they are" {
  play(() => {
    (cat, ann, id) = open_shop(hasty_kent)
    key = begun(ann, id)
    ann.send(Server.checks.mark(handle_of(ann, key), tides, :loose, true))
    before = seen_by(ann, key)
    expect retype(cat, id, (hasty.lines()[1..] + hasty.lines()[..1]).join("\n")) == hasty
    expect seen_by(ann, key) == before

    expect retype(cat, id, tables_exchanged()) == tables_exchanged()
    last = ann.send(Server.books.one(id)).gatherings[4]
    expect last.plates[1..].map(plate => "{plate.number} {plate.caption}")
      == ["4 Table of fares", "5 Table of tides"]
    expect seen_by(ann, key).inspection == before.inspection
    expect before.inspection.findings.with_flaw([last], :loose).map(it => it.name()) == ["Plate 4"]
  })
}

test "an assistant can't correct a caption, even during their own check" {
  play(() => {
    (cat, ann, id) = open_shop(hasty_kent)
    if each(false, true) { _ = begun(ann, id) }
    saved = entry_of(cat, id)
    correction = Edit.of(saved, Entry { ..saved, plates: corrected() })
    expect ann.send(Server.catalog.update(id, correction)) fails e and e.kind is :forbidden
    expect entry_of(cat, id) == saved
  })
}

test "plates can be added, moved and removed until there's a check, and then none can be given" {
  play(() => {
    (cat, ann, id) = open_shop(hasty_kent)
    for lines in [hasty + "\nat end: Index", hasty.replace("B2", "B3"), ""] {
      expect retype(cat, id, lines) == lines
    }

    _ = rewrite(cat, id, entry_for("Kent", "A8"))
    _ = begun(ann, id)
    expect retype(cat, id, "at end: Index") fails e and e.message == only_captions
  })
}

test "a book whose only check is discarded after a correction can be altered and removed" {
  play(() => {
    (cat, ann, id) = open_shop(hasty_kent)
    key = begun(ann, id)
    _ = retype(cat, id, corrected())
    discard_check(ann, key)
    expect entry_of(cat, id).plates == corrected() and retype(cat, id, "") == ""
    cat.send(Server.catalog.remove(id, Seen.of(entry_of(cat, id))))
  })
}

// ## Through the page

fn glosses(tab: BrowserTab) -> List<Text> { tab.texts(css(".leaf-rows .gloss")) }

test "an open bench takes a corrected caption, and keeps its work and its place" with test_tabs {
  play(() => {
    (cat, ann, id) = open_shop(hasty_kent)
    tab = open_check(ann, begun(ann, id))
    for name in ["e", "e", "down", "down", "s", "n"] { tab.press(name) }
    tab.type("What do you see on Plate 2?", "Tide mark")
    tab.click("Save")
    expect glosses(tab) == ["Veiw of Dover"]

    _ = retype(cat, id, corrected())
    expect becomes_true(15s, () => glosses(tab) == ["View of Dover"])
    expect tab.texts(css(".leaf-rows [aria-pressed=true]")) == ["Stained"]
      and tab.attribute("Plate 2 stained", "aria-pressed") == "true"
    expect tab.texts(css(".leaf-rows .current .note")) == ["Tide mark"]
    expect tab.texts(css("[role=tab][aria-selected=true]")) == ["B"]
    expect tab.has_text(css("aside"), "2 of 5 gatherings examined")

    tab.focus(css(".leaf-rows .current"))
    for next in ["C", "D", "D"] {
      tab.press("e")
      expect tab.is_visible("Gathering {next}")
    }

    tab.click("Review and sign")
    expect tab.texts(css(".review .findings td"))
      == ["Plate 2 View of Dover", "Stained", "Beside B2, sound", "Tide mark"]
  })
}

test "a correction stops one press of Discard, and outlasts the check" with test_tabs {
  play(() => {
    (cat, ann, id) = open_shop(entry_for("Herbal", "A4", "at end: Index"))
    key = lend(ann, id)
    tab = open_check(ann, key)
    _ = retype(cat, id, "at end: Errata")
    wait(2s)
    tab.click("Discard this check")
    expect tab.is_visible("What ann has marked in it will be lost. The loan will be canceled too.")
    tab.click("Discard it")
    expect tab.has_text(css("body"), "has changed since") and seen_by(ann, key).may_discard

    wait(2s)
    tab.click("Discard this check")
    tab.click("Discard it")
    expect tab.is_visible("On the shelf")
      and tab.has_text(css("main"), "Nobody has checked it yet.")
    tab.click("Loans")
    expect tab.has_text(css("main"), "No loans yet.")
      and entry_of(cat, id).plates == "at end: Errata"
  })
}

test "a caption and the title are corrected while the book is out, and the loan goes on"
    with test_tabs {
  play(() => {
    (cat, ann, id) = open_shop(hasty_kent)
    loan = lend(ann, id)
    finish(ann, loan)
    out = ann.send(Server.books.one(id)).loan
    _ = rewrite(cat, id, entry_for("Kent Surveyed", kent_formula, corrected()))
    kill()
    start([])

    expect ann.send(Server.books.one(id)).loan == out
      and out?.stage == :out
      and out?.terms == terms_for("York")
    tab = cat.open_tab("/books/{id}")
    expect tab.texts(css("h1")) == ["Kent Surveyed"]
      and tab.has_text(css("main"), "34 leaves in 5 gatherings, and 5 plates")
    tab.click("Edit")
    expect tab.value("Plates") == corrected()

    tab.visit("/books/{id}/checks/{take_back(cat, loan).1}")
    tab.click("B")
    expect glosses(tab) == ["View of Dover"]
  })
}

test "a checked book's form corrects captions with the title, and keeps them through a reload"
    with test_tabs {
  play(() => {
    (cat, ann, id) = open_shop(hasty_kent)
    sign_with(ann, id, dover, :stained)
    tab = cat.open_tab("/books/{id}/edit")
    expect tab.has_text(css("form"), "only the captions can be corrected")
    expect tab.attribute("Gatherings", "readonly") is not none
    tab.type("Plates", corrected())
    tab.type("Title", "Kent Surveyed")
    tab.reload()
    tab.click("Save")
    expect tab.texts(css("h1")) == ["Kent Surveyed"]
    expect tab.texts(css(".findings .leaf-name")).last() == "Plate 2 View of Dover"
  })
}

test "all 500 of an atlas's captions are corrected in one save" with test_tabs {
  set_time_limit(2m)
  play(() => {
    lines = List.filled_by(500, i => "at end: {"Mpa {i + 1} ".pad_end(100, 'x')}").join("\n")
    (cat, ann, id) = open_shop(entry_for("Atlas", "A-Z8", lines))
    _ = begun(ann, id)
    tab = cat.open_tab("/books/{id}/edit")
    tab.type("Plates", "")
    tab.paste("Plates", lines.replace("Mpa", "Map"))
    tab.click("Save")
    expect tab.texts(css("h1")) == ["Atlas"]

    bench = open_check(ann, (id, 1))
    bench.click("Z")
    expect glosses(bench) == List.filled_by(500, i => "Map {i + 1} ".pad_end(100, 'x'))
  })
}
