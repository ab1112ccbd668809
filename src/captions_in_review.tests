// The review before signing gives the captions that were corrected since the check began.
import test_tabs { BrowserTab, css }
import server/scenarios { kill, start, wait }
import ./captions { hasty_kent, tables_exchanged, tides }
import ./catalog { Entry }
import ./checks
import ./helpers {
  begun, discard_check, entry_for, entry_of, finish, handle_of, open_check, open_review, open_shop,
  retype, rewrite, seen_by,
}
import ./main { play }

with scenarios, test_tabs

fn two_plates(first: Str, second: Str) -> Text { "after A2: {first}\nat end: {second}" }

const short_kent = entry_for("Kent", "A-B4", two_plates("View of Dover", "Index"))

const heading = "Captions corrected since this check began"

// Each plate's name, and then its caption.
fn given_as_corrected(tab: BrowserTab) -> List<Text> {
  cells = tab.texts(css(".review .corrected td"))
  expect tab.is_visible(heading) == not cells.is_empty()
  cells
}

test "the review gives a caption that was corrected after its gathering was examined" {
  play(() => {
    (cat, ann, id) = open_shop(short_kent)
    tab = open_check(ann, begun(ann, id))
    tab.click("Mark as examined")
    _ = retype(cat, id, two_plates("Plan of Calais", "Index"))
    wait(2s)
    tab.click("Mark as examined")
    kill()
    start([])
    wait(15s)
    expect tab.has_text(css("aside"), "2 of 2 gatherings examined")
    tab.click("Review and sign")
    expect given_as_corrected(tab) == ["Plate 1", "Plan of Calais"]
    expect not tab.has_text(css(".review"), "Plate 2")
    tab.click("Sign as ann")
    expect tab.is_visible("Signed by ann")

    if each(false, true) { _ = retype(cat, id, two_plates("Plan of Calais", "Errata")) }
    expect not open_review(ann, begun(ann, id)).has_text(css(".review"), "Plate")
  })
}

test "an open review gives a correction and stops one press, and a change back counts too" {
  play(() => {
    (cat, ann, id) = open_shop(short_kent)
    key = begun(ann, id)
    tab = open_review(ann, key)
    _ = retype(cat, id, two_plates("View of Dover", "Errata"))
    wait(2s)
    expect given_as_corrected(tab) == ["Plate 2", "Errata"]
    tab.click("Sign as ann")
    expect seen_by(ann, key).summary.sign_off is none
    wait(2s)
    tab.click("Sign as ann")
    expect tab.is_visible("Signed by ann")

    next = begun(ann, id)
    for caption in ["Index", "Errata"] { _ = retype(cat, id, two_plates("View of Dover", caption)) }
    expect given_as_corrected(open_review(ann, next)) == ["Plate 2", "Errata"]
  })
}

test "a correction during the review stops one press of Sign, even if it hasn't been drawn yet" {
  play(() => {
    (cat, ann, id) = open_shop(hasty_kent)
    key = begun(ann, id)
    ann.send(Server.checks.mark(handle_of(ann, key), tides, :loose, true))
    tab = open_review(ann, key)
    is_late = each(false, true)
    if is_late {
      tab.set_network(:late_request(5s))
      tab.click("Sign as ann")
    }

    _ = retype(cat, id, tables_exchanged())
    tab.set_network(:ok)
    wait(15s)
    expect tab.has_text(css(".review"), "Table of fares")
    if not is_late { tab.click("Sign as ann") }
    expect seen_by(ann, key).summary.sign_off is none

    wait(2s)
    tab.click("Sign as ann")
    expect tab.is_visible("Signed by ann")
    expect tab.texts(css(".findings td")) == ["Plate 4 Table of fares", "Loose", "None", ""]
  })
}

test "the review gives all 500 of an atlas's corrected captions, on a phone too" {
  set_time_limit(3m)
  play(() => {
    captions = List.filled_by(500, i => "Map{i + 1}".pad_end(100, 'W'))
    lines = captions.map(caption => "at end: {caption}").join("\n")
    (cat, ann, id) = open_shop(entry_for("Atlas", "A-Z8", lines.replace("Map", "Mpa")))
    key = begun(ann, id)
    _ = retype(cat, id, lines)

    tab = open_review(ann, key)
    tab.resize(each(360, 1280), 740)
    cells = given_as_corrected(tab)
    expect cells.size == 1000
    for i, caption in captions { expect cells[2 * i..2 * i + 2] == ["Plate {i + 1}", caption] }
    expect not tab.overflows_horizontally(css(".review, .corrected, .corrected td"))
    tab.click("Sign as ann")
    expect tab.is_visible("Signed by ann")
  })
}

type Wording = dover | calais | index
type Step = save(Wording, Wording) | retitle | sign | discard | restart
type Steps = List<Step> where it.size <= 8

test "whatever happens to a book, a review gives just the captions that changed in its check" (
  steps: Steps,
) {
  set_time_limit(3m)
  play(() => {
    (cat, ann, id) = open_shop(short_kent)
    var key = begun(ann, id), captions: List<Text> = ["View of Dover", "Index"]
    var has_changed = [false, false]
    for i, step in [Step.save(:dover, :index)] + steps {
      match step {
        :save(first, second) => {
          typed: List<Text> = [first.name, second.name]
          for n in 0..2 { has_changed[n] = has_changed[n] or typed[n] != captions[n] }
          captions = typed
          _ = rewrite(cat, id, Entry { ..short_kent, plates: two_plates(typed[0], typed[1]) })
        }
        :retitle => {
          var entry = entry_of(cat, id)
          entry.details.title = "Kent {i}"
          _ = rewrite(cat, id, entry)
        }
        :sign | :discard => {
          if step == :sign { finish(ann, key) } else { discard_check(ann, key) }

          key = begun(ann, id)
          has_changed = [false, false]
        }
        :restart => {
          kill()
          start([])
        }
      }

      var expected = List<Text>()
      for n in 0..2 {
        if has_changed[n] { expected.extend(["Plate {n + 1}", captions[n]]) }
      }

      tab = open_review(ann, key)
      expect given_as_corrected(tab) == expected
      tab.close()
    }
  })
}
