// A signed check keeps the captions that it was signed with, whatever is corrected afterwards.
import calls { Edit, Seen }
import tasks
import test_tabs { css }
import server/scenarios { TestClient, becomes_true, kill, start }
import ../share/plates { kent_formula }
import ./books
import ./captions { corrected, dover, hasty, hasty_kent, sign_with, tables_exchanged, tides }
import ./catalog { Entry }
import ./checks
import ./helpers {
  begun, discard_check, entry_for, entry_of, examine_all, finish, open_check, open_shop, retype,
  rewrite, seen_by,
}
import ./main { play }
import ./state { CheckKey }

with scenarios

// The lines that this check's screen is sent for the book's plates.
fn plates_in(person: TestClient, key: CheckKey) -> Text {
  plates.write(seen_by(person, key).as_signed else person.send(Server.books.one(key.0)).gatherings)
}

// Where no check is under way, `sign` and `discard` begin one.
type Step = sign | discard | correct | undo | retitle | restart
type Steps = List<Step> where it.size <= 12

test "whatever comes after, each signed check has the captions that it was signed with" (
  steps: Steps,
) {
  set_time_limit(2m)
  play(() => {
    (cat, ann, id) = open_shop(hasty_kent)
    var lines = Text(hasty), signed = List<Text>(), is_begun = false
    for i, step in [Step.sign, :sign, :correct] + steps {
      next: CheckKey = (id, signed.size + 1)
      match (step, is_begun) {
        (:sign | :discard, false) => is_begun = begun(ann, id) == next
        (:sign, true) => {
          finish(ann, next)
          signed.push(lines)
          is_begun = false
        }
        (:discard, true) => {
          discard_check(ann, next)
          is_begun = false
        }
        (:correct | :undo, _) => {
          lines = if step == :undo { hasty } else { hasty.replace("Veiw", "View {i}") }
          expect retype(cat, id, lines) == lines
        }
        (:retitle, _) => {
          _ = rewrite(cat, id, entry_for("Kent {i}", kent_formula, lines))
        }
        (:restart, _) => {
          kill()
          start([])
        }
      }

      expect List.filled_by(signed.size, n => plates_in(ann, (id, n + 1))) == signed
      if is_begun { expect plates_in(ann, next) == lines }
    }
  })
}

test "if captions are corrected as a check is signed, it has those that were shown or isn't signed" {
  play(() => {
    (cat, ann, id) = open_shop(hasty_kent)
    key = begun(ann, id)
    examine_all(ann, key)
    (shown, saved) = (Seen.of(seen_by(ann, key).revision), entry_of(cat, id))
    correction = Edit.of(saved, Entry { ..saved, plates: tables_exchanged() })
    replies = simulate(only: [], () => tasks.map_index(2, i => {
      if i == 0 { return cat.post_call(Server.catalog.update(id, correction)) }

      ann.post_call(Server.checks.sign(shown))
    }))

    expect replies[0].status() == 200 and entry_of(cat, id).plates == tables_exchanged()
    if seen_by(ann, key).summary.sign_off is none {
      expect replies[1].contains("changed_elsewhere") and plates_in(ann, key) == tables_exchanged()
    } else {
      expect replies[1].status() == 200 and plates_in(ann, key) == hasty
    }
  })
}

// ## Through the page

const corrected_since = "Captions are given as they were signed. Corrected since:"

test "the book's page gives a corrected caption, and a signed check the one that was signed"
    with test_tabs {
  play(() => {
    (cat, ann, id) = open_shop(hasty_kent)
    sign_with(ann, id, tides, :loose)
    tab = open_check(ann, (id, 1))
    signed = tab.screen()
    _ = retype(cat, id, tables_exchanged())
    notice = "{corrected_since} Plate 4, Plate 5."
    expect becomes_true(15s, () => tab.is_visible(notice))
    expect tab.texts(css(".findings td")) == ["Plate 4 Table of tides", "Loose", "None", ""]
    expect tab.attribute(css("[data-leaf='Plate 4']"), "data-tip")?.contains("of tides") == true

    tab.click("Kent")
    expect tab.texts(css(".findings td")) == ["Plate 4 Table of fares", "Loose", "None", ""]
    expect tab.attribute(css("[data-leaf='Plate 4']"), "data-tip")?.contains("of fares") == true

    _ = retype(cat, id, hasty)
    tab.visit("/books/{id}/checks/1")
    expect tab.screen() == signed
  })
}

// Eight plates at the end, of which the first `count` have been corrected.
fn eight_plates(count: Int) -> Text {
  List.filled_by(8, i => "at end: {if i < count { "Map" } else { "Mpa" }} {i + 1}").join("\n")
}

test "a signed check names up to six corrected plates, and counts the rest" with test_tabs {
  play(() => {
    (cat, ann, id) = open_shop(entry_for("Atlas", "A4", eight_plates(0)))
    finish(ann, begun(ann, id))
    six = "{corrected_since} Plate 1, Plate 2, Plate 3, Plate 4, Plate 5, Plate 6"
    notices: List<(Int, List<Text>)> = [(8, ["{six} and 2 more."]), (6, ["{six}."]), (0, [])]
    for (count, expected) in notices {
      _ = retype(cat, id, eight_plates(count))
      expect open_check(ann, (id, 1)).texts(css(".seal small"))[1..] == expected
    }
  })
}

test "a comparison gives each check's caption, and doesn't count a correction as a change"
    with test_tabs {
  play(() => {
    (cat, ann, id) = open_shop(hasty_kent)
    finish(ann, begun(ann, id))
    sign_with(ann, id, dover, :stained)
    _ = retype(cat, id, corrected().replace("Portrait", "The author"))
    sign_with(ann, id, dover, :loose)

    tab = ann.open_tab("/books/{id}/compare?from=1&to=2")
    expect tab.texts(css(".changes td")) == ["Plate 2 Veiw of Dover", "Sound", "Stained", "Worse"]
    expect tab.count(css(".side small", text: "{corrected_since} Plate 1, Plate 2.")) == 2

    tab.visit("/books/{id}/compare?from=2&to=3")
    expect tab.texts(css(".changes .leaf-name")).last()
      == "Plate 2 View of Dover (was “Veiw of Dover”)"
    expect tab.texts(css(".outcome")) == ["1 leaf worse."]
    expect tab.count(css(".side small", text: "{corrected_since} Plate 1, Plate 2.")) == 1
    expect tab.attribute(css(".before [data-leaf='Plate 2']"), "data-tip")?.contains("Veiw") == true
    expect tab.attribute(css(".after [data-leaf='Plate 2']"), "data-tip")?.contains("View") == true
  })
}
