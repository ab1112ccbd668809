// What each screen loads.
import calls { Edit }
import test_tabs { BrowserTab }
import server/scenarios
import ../share/condition { Note, leaf_named }
import ./checks
import ./helpers { begun, enter, finish, handle_of, joined, lend, open_check, signed_in, take_back }
import ./main { play }

fn note_in(number: Int) -> Text { "Noted in check {number}" }

test "a screen loads the leaf notes of the checks that it shows, and of no others"
    with scenarios, test_tabs {
  set_time_limit(2m)
  play(() => {
    (cat, ann) = (signed_in("admin"), joined("ann"))
    id = enter(cat, "Herbal", "A2")

    // Each check rewrites the note. The first two are a loan's, and Ann hasn't signed the fifth.
    for number in 1..=5 {
      key = match number {
        1 => lend(ann, id)
        2 => take_back(ann, (id, 1))
        else => begun(ann, id)
      }

      typed: Edit<Note> =
        Edit.of(if number == 1 { "" } else { note_in(number - 1) }, note_in(number))
      _ = ann.send(Server.checks.annotate(handle_of(ann, key), leaf_named("A1"), typed))
      if number < 5 { finish(ann, key) }
    }

    screens: List<(Text, List<Int>)> = [
      ("/", []),
      ("/loans", []),
      ("/books/{id}", [4]),
      ("/books/{id}/edit", []),
      ("/books/{id}/checks/1", [1]),
      ("/books/{id}/checks/3", [3]),
      ("/books/{id}/checks/5", [5]),
      ("/books/{id}/compare?from=3&to=1", [1, 3]),
      ("/books/{id}/compare?from=2&to=5", []),
    ]
    for (address, shown) in screens {
      expect notes_loaded(cat.open_tab(address, browser: address)) == shown
    }

    // The review before signing shows what a changed note was.
    expect notes_loaded(open_check(ann, (id, 5))) == [4, 5]
  })
}

fn notes_loaded(tab: BrowserTab) -> List<Int> {
  loaded = tab.received_text()
  tab.close()
  [1, 2, 3, 4, 5].filter(number => loaded.contains(note_in(number)))
}
