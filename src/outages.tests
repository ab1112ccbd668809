// Work at the bench while the server is out of reach.
import test_tabs { BrowserTab, css }
import server/scenarios { TestClient, kill, start, wait }
import ../share/condition { Condition, found }
import ./account { joined, signed_in }
import ./catalog { enter }
import ./checks { finish, seen_by }
import ./loans { lend, take_back }
import ./main { play }
import ./state { CheckKey }

with scenarios, test_tabs

// The book goes to York with these marks, and Ann opens the bench of its return check.
fn back_from_york(
  formula: Str,
  marks: [(Text, Condition)] = [],
) -> (TestClient, BrowserTab, CheckKey) {
  (id, ann) = (enter(signed_in("admin"), "Herbal", formula), joined("ann"))
  loan = lend(ann, id)
  finish(ann, loan, marks)
  key = take_back(ann, loan)
  tab = ann.open_tab("/books/{id}/checks/{key.1}")
  (ann, tab, key)
}

type Outage = network | server

fn Outage.begin(self, tab: BrowserTab) {
  if self == :network { tab.set_network(:offline) } else { kill() }
}

fn Outage.end(self, tab: BrowserTab) {
  if self == :network { tab.set_network(:ok) } else { start([]) }
}

fn named_as_lost(tab: BrowserTab, place: Str = "main") -> List<Text> {
  tab.texts(css("{place} .lost-marks li span"))
}

test "marks that are made in an outage of 40 seconds are saved with their gathering" {
  set_time_limit(2m)
  play(() => {
    (ann, tab, key) = back_from_york("A-C8")
    (outage, is_by_keys) = (each(Outage.all), each(true, false))
    outage.begin(tab)
    if is_by_keys {
      for name in ["down", "m", "down", "down", "down", "l"] { tab.press(name) }
    } else {
      for button in ["A2 missing", "A5 loose"] { tab.click(button) }
    }

    wait(25s)
    if is_by_keys { tab.press("e") } else { tab.click("Mark as examined") }
    wait(15s)
    outage.end(tab)
    wait(1m)
    saved = seen_by(ann, key).inspection
    expect saved.findings == found([("A2", :missing), ("A5", :loose)]) and saved.examined == ["A"]
    expect named_as_lost(tab).is_empty()

    for button in ["Mark as examined", "Mark as examined", "Review and sign", "Sign as ann"] {
      tab.click(button)
    }

    tab.click("2 leaves worse")
    expect tab.texts(css(".outcome")) == ["2 leaves worse. Newly endangered: A4, A7."]
  })
}

test "an outage drops no change to a gathering that's already examined" {
  set_time_limit(2m)
  play(() => {
    (ann, tab, key) = back_from_york("A-B8", [("A3", :stained)])
    for name in ["e", "e"] { tab.press(name) }
    outage = each(Outage.all)
    outage.begin(tab)
    for button in ["A examined", "A3 stained", "B examined", "B1 loose"] { tab.click(button) }
    wait(each(5s, 2m))
    outage.end(tab)
    wait(1m)
    saved = seen_by(ann, key).inspection
    expect saved.findings == found([("B1", :loose)]) and saved.examined == ["A", "B"]
    tab.click("Review and sign")
    expect tab.texts(css(".changes td")).join("|") == "A3|Stained|Sound|Better|B1|Sound|Loose|Worse"
    expect named_as_lost(tab).is_empty()
  })
}
