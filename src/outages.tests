// Work at the bench while the server is out of reach.
import test_tabs { BrowserTab, css }
import server/scenarios { TestClient, kill, set_disk_fault, start, wait }
import ../share/condition { Condition, Flaw, found, leaf_named }
import ./account { joined, signed_in }
import ./catalog { enter }
import ./checks { finish, seen_by }
import ./loans { lend, take_back }
import ./main { play }
import ./state { CheckKey }

with scenarios, test_tabs

// The book goes to York with these marks, and Ann opens the bench of its return check.
fn back_from_york(
  formula: Str,
  marks: [(Text, Condition)] = [],
) -> (TestClient, BrowserTab, CheckKey) {
  (id, ann) = (enter(signed_in("admin"), "Herbal", formula), joined("ann"))
  loan = lend(ann, id)
  finish(ann, loan, marks)
  key = take_back(ann, loan)
  tab = ann.open_tab("/books/{id}/checks/{key.1}")
  (ann, tab, key)
}

type Outage = network | server

fn Outage.begin(self, tab: BrowserTab) {
  if self == :network { tab.set_network(:offline) } else { kill() }
}

fn Outage.end(self, tab: BrowserTab) {
  if self == :network { tab.set_network(:ok) } else { start([]) }
}

fn named_as_lost(tab: BrowserTab, place: Str = "main") -> List<Text> {
  tab.texts(css("{place} .lost-marks li span"))
}

test "marks that are made in an outage of 40 seconds are saved with their gathering" {
  set_time_limit(2m)
  play(() => {
    (ann, tab, key) = back_from_york("A-C8")
    (outage, is_by_keys) = (each(Outage.all), each(true, false))
    outage.begin(tab)
    if is_by_keys {
      for name in ["down", "m", "down", "down", "down", "l"] { tab.press(name) }
    } else {
      for button in ["A2 missing", "A5 loose"] { tab.click(button) }
    }

    wait(25s)
    if is_by_keys { tab.press("e") } else { tab.click("Mark as examined") }
    wait(15s)
    outage.end(tab)
    wait(1m)
    saved = seen_by(ann, key).inspection
    expect saved.findings == found([("A2", :missing), ("A5", :loose)]) and saved.examined == ["A"]
    expect named_as_lost(tab).is_empty()

    for button in ["Mark as examined", "Mark as examined", "Review and sign", "Sign as ann"] {
      tab.click(button)
    }

    tab.click("2 leaves worse")
    expect tab.texts(css(".outcome")) == ["2 leaves worse. Newly endangered: A4, A7."]
  })
}

test "an outage drops no change to a gathering that's already examined" {
  set_time_limit(2m)
  play(() => {
    (ann, tab, key) = back_from_york("A-B8", [("A3", :stained)])
    for name in ["e", "e"] { tab.press(name) }
    outage = each(Outage.all)
    outage.begin(tab)
    for button in ["A examined", "A3 stained", "B examined", "B1 loose"] { tab.click(button) }
    wait(each(5s, 2m))
    outage.end(tab)
    wait(1m)
    saved = seen_by(ann, key).inspection
    expect saved.findings == found([("B1", :loose)]) and saved.examined == ["A", "B"]
    tab.click("Review and sign")
    expect tab.texts(css(".changes td")).join("|") == "A3|Stained|Sound|Better|B1|Sound|Loose|Worse"
    expect named_as_lost(tab).is_empty()
  })
}

// Each is on a leaf of its own, so that no press hides another.
table Switch | gathering: Str | leaf: Str | flaw: Flaw {
  first      | "A"            | "A1"      | :missing
  second     | "A"            | "A2"      | :stained
  third      | "B"            | "B1"      | :loose
}

fn Switch.label(self) -> Text { "{@leaf} {@flaw.name}" }

type Trouble = offline | lost_replies | full_disk
type Step = press(Switch) | examine(Switch) | pause | trouble(Trouble) | recover | reopen
type Steps = List<Step> where it.size <= 8

fn Trouble.begin(self, tab: BrowserTab) {
  match self {
    :offline => tab.set_network(:offline)
    :lost_replies => tab.set_network(:lost_reply(100), optional: true)
    :full_disk => set_disk_fault(:full, optional: true)
  }
}

fn recover(tab: BrowserTab) {
  tab.set_network(:ok)
  set_disk_fault(:ok)
}

fn turn_to(tab: BrowserTab, signature: Str) {
  wait(1s)
  tab.click(css("[role=tab]", showing: signature))
}

fn is_on(tab: BrowserTab, switch: Switch) -> Bool {
  tab.attribute(switch.label(), "aria-pressed") == "true"
}

test "whatever goes wrong, a mark is saved or named, and no gathering is passed without its marks" (
  steps: Steps,
) {
  set_time_limit(5m)
  play(() => {
    (ann, tab, key) = back_from_york("A-B2", [("A2", :stained)])

    // What the bench showed for each switch just after its last press, and when it was passed.
    var pressed = Map<Switch, Bool>(), passed = Map<Switch, Bool>()

    // Each run begins with a mark to lose, and a gathering that would be passed without it.
    opening: List<Step> = [:trouble(each(Trouble.all)), :press(:first), :pause, :examine(:first)]
    for step in opening + steps {
      match step {
        :press(switch) => {
          turn_to(tab, switch.gathering)
          pressed[switch] = not is_on(tab, switch)
          tab.click(switch.label())
          _ = passed.swap_remove(switch)
        }
        :examine(switch) => {
          turn_to(tab, switch.gathering)
          if not tab.is_visible("Mark as examined") { continue }
          for other in Switch.all.filter(it => it.gathering == switch.gathering) {
            passed[other] = is_on(tab, other)
          }

          tab.click("Mark as examined")
        }
        :pause => wait(25s)
        :trouble(kind) => kind.begin(tab)
        :recover => recover(tab)
        :reopen => {
          tab.reload()
          recover(tab)
          wait(15s)
        }
      }
    }

    wait(15s)
    recover(tab)
    wait(2m)
    saved = seen_by(ann, key).inspection
    var lost = List<Text>()
    for switch in Switch.all {
      is_saved_on = saved.findings.at(leaf_named(switch.leaf)).condition.has(switch.flaw)
      if pressed.get(switch) == some(not is_saved_on) {
        lost.push("{switch.leaf} {if is_saved_on { "no longer " } else { "" }}{switch.flaw.name}")
      }

      if saved.examined.has(switch.gathering) { expect passed.get(switch) != some(not is_saved_on) }
    }

    expect named_as_lost(tab).sorted() == lost
  })
}
