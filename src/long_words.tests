// However long a word is, nothing is cut off a printout or has to be scrolled to.
import calls { Edit }
import test_tabs { BrowserTab, css }
import server/scenarios
import ../share/condition { leaf_named }
import ./account { signed_in }
import ./catalog { enter }
import ./checks { finish, handle_of }
import ./loans { lend, take_back }
import ./main { play }

with scenarios, test_tabs

// This is the width of A4, less margins of 15 mm.
fn print_on_a4(tab: BrowserTab) {
  tab.resize(680, 1000)
  tab.set_printing(true)
}

// A table scrolls inside its own box, so the page's width alone wouldn't tell.
fn is_whole(tab: BrowserTab) -> Bool {
  not tab.overflows_horizontally(css("html, main, main :is(div, dialog, p, td):not(.sr-only)"))
}

const link =
  "Photo: https://photos.example.com/albums/2027/hasted_kent_vol1/IMG_20270108_164512_fore_edge.jpg"

test "a link in a note leaves every column on the printed comparison" {
  play(() => {
    cat = signed_in("admin")
    loan = lend(cat, enter(cat, "Herbal", "A-D8"))
    _ = cat.send(Server.checks.annotate(handle_of(cat, loan), leaf_named("C1"), Edit.of("", link)))
    finish(cat, loan, [("C1", :stained)])
    finish(cat, take_back(cat, loan), [("B2", :missing), ("C1", :loose_and_stained)])

    tab = cat.open_tab("/books/{loan.0}/compare")
    expect is_whole(tab)
    print_on_a4(tab)
    expect tab.texts(css(".changes td")) == [
      "B2", "Sound", "Missing", "Worse",
      "C1", "Stained {link}", "Loose Stained {link}", "Worse",
    ]
    expect is_whole(tab)
  })
}
