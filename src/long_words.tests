// However long a word is, nothing is cut off a printout or has to be scrolled to.
import calls { Edit }
import test_tabs { BrowserTab, css }
import server/scenarios { TestClient }
import ../share/collation { Leaf }
import ../share/condition { Flaw, leaf_named }
import ./catalog { Entry }
import ./checks
import ./helpers {
  enter, finish, handle_of, id_of, lend, open_review, rewrite, seen_by, signed_in, take_back,
  terms_for,
}
import ./main { play }
import ./people
import ./state { CheckKey, Details }

with scenarios, test_tabs

// This is the width of A4, less margins of 15 mm.
fn print_on_a4(tab: BrowserTab) {
  tab.resize(680, 1000)
  tab.set_printing(true)
}

// A table scrolls inside its own box, so the page's width alone wouldn't tell. That box always juts
// into the margin of whatever holds it, so this leaves those out.
fn is_whole(tab: BrowserTab, place: Str = "html") -> Bool {
  parts = ":is(div, p, td):not(.sr-only, :has(.findings, .changes, .corrected))"
  not tab.overflows_horizontally(css("{place}, {place} {parts}"))
}

const link =
  "Photo: https://photos.example.com/albums/2027/hasted_kent_vol1/IMG_20270108_164512_fore_edge.jpg"

test "a link in a note leaves every column on the printed comparison" {
  play(() => {
    cat = signed_in("admin")
    loan = lend(cat, enter(cat, "Herbal", "A-D8"))
    _ = cat.send(Server.checks.annotate(handle_of(cat, loan), leaf_named("C1"), Edit.of("", link)))
    finish(cat, loan, [("C1", :stained)])
    finish(cat, take_back(cat, loan), [("B2", :missing), ("C1", :loose_and_stained)])

    tab = cat.open_tab("/books/{loan.0}/compare")
    expect is_whole(tab)
    print_on_a4(tab)
    expect tab.texts(css(".changes td")) == [
      "B2", "Sound", "Missing", "Worse",
      "C1", "Stained {link}", "Loose Stained {link}", "Worse",
    ]
    expect is_whole(tab)
  })
}

// Each text is one word of this letter, and as long as it may be.
fn widest_entry(letter: Str) -> Entry {
  details = Details {
    stock_number: letter.repeat(20),
    title: letter.repeat(200),
    author: letter.repeat(200),
    imprint: letter.repeat(200),
    description: letter.repeat(2_000),
  }

  formula = "{signature}4({signature}1+1)"
  Entry { details, formula, plates: "after {signature}4: {letter.repeat(100)}" }
}

const signature = "WWWWWWWWWWWW"

fn write_everywhere(checker: TestClient, key: CheckKey, letter: Str) {
  (handle, was) = (handle_of(checker, key), seen_by(checker, key).inspection.findings)
  for leaf in [
    Leaf { signature, number: 1 },
    Leaf { signature, number: 4, addition: :plate(:after, 1) },
  ] {
    note: Edit<condition.Note> = Edit.of(was.at(leaf).note, letter.repeat(300))
    _ = checker.send(Server.checks.annotate(handle, leaf, note))
    flaw: Flaw = if key.1 == 1 { :stained } else { :loose }
    checker.send(Server.checks.mark(handle, leaf, flaw, true))
  }

  _ = checker.send(Server.checks.remark(handle, Edit.of("", letter.repeat(2_000))))
}

type Medium = paper | desktop | phone

test "with every text one longest word, no record of a check has anything cut off" {
  set_time_limit(3m)
  play(() => {
    cat = signed_in("admin")
    id = cat.send(Server.catalog.add(widest_entry("W")))
    _ = cat.send(Server.people.rename(id_of(cat, "admin"), Edit.of("Cataloger", "W".repeat(100))))
    loan = lend(cat, id, terms_for("W".repeat(100)))
    write_everywhere(cat, loan, "W")
    finish(cat, loan)
    key = take_back(cat, loan)
    _ = rewrite(cat, id, widest_entry("M"))
    write_everywhere(cat, key, "M")

    tab = open_review(cat, key)
    match each(Medium.all) {
      :paper => print_on_a4(tab)
      :desktop => tab.resize(1280, 800)
      :phone => tab.resize(360, 740)
    }

    expect tab.count(css(".review table")) == 3 and is_whole(tab, ".review")
    finish(cat, key)
    for page in ["/checks/1", "/checks/2", "/compare", ""] {
      tab.visit("/books/{id}{page}")
      expect tab.has_text(css("table"), "M".repeat(300)) == (page != "/checks/1")
      expect is_whole(tab)
    }
  })
}
