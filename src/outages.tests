// Work at the bench while the server is out of reach.
import test_tabs { BrowserTab, css }
import server/scenarios { becomes_true, kill, set_disk_fault, start, wait }
import ../share/condition { Flaw, found, leaf_named }
import ./helpers {
  at_bench, discard_check, finish, id_of, open_check, seen_by, sign_in_by_form, signed_in,
  take_back,
}
import ./main { play }
import ./people

with scenarios, test_tabs

type Outage = network | server

fn Outage.begin(self, tab: BrowserTab) {
  if self == :network { tab.set_network(:offline) } else { kill() }
}

fn Outage.end(self, tab: BrowserTab) {
  if self == :network { tab.set_network(:ok) } else { start([]) }
}

fn named_as_lost(tab: BrowserTab, place: Str = "main") -> List<Text> {
  tab.texts(css("{place} .lost-marks li span"))
}

test "marks that are made in an outage of 40 seconds are saved with their gathering" {
  set_time_limit(2m)
  play(() => {
    (ann, tab, key) = at_bench("A-C8", went_out_with: [])
    (outage, is_by_keys) = (each(Outage.all), each(true, false))
    outage.begin(tab)
    if is_by_keys {
      for name in ["down", "m", "down", "down", "down", "l"] { tab.press(name) }
    } else {
      for button in ["A2 missing", "A5 loose"] { tab.click(button) }
    }

    wait(25s)
    if is_by_keys { tab.press("e") } else { tab.click("Mark as examined") }
    wait(15s)
    outage.end(tab)
    wait(1m)
    saved = seen_by(ann, key).inspection
    expect saved.findings == found([("A2", :missing), ("A5", :loose)]) and saved.examined == ["A"]
    expect named_as_lost(tab).is_empty()

    for button in ["Mark as examined", "Mark as examined", "Review and sign", "Sign as ann"] {
      tab.click(button)
    }

    tab.click("2 leaves worse")
    expect tab.texts(css(".outcome")) == ["2 leaves worse. Newly endangered: A4, A7."]
  })
}

test "an outage drops no change to a gathering that's already examined" {
  set_time_limit(2m)
  play(() => {
    (ann, tab, key) = at_bench("A-B8", went_out_with: [("A3", :stained)])
    for name in ["e", "e"] { tab.press(name) }
    outage = each(Outage.all)
    outage.begin(tab)
    for button in ["A examined", "A3 stained", "B examined", "B1 loose"] { tab.click(button) }
    wait(each(5s, 2m))
    outage.end(tab)
    wait(1m)
    saved = seen_by(ann, key).inspection
    expect saved.findings == found([("B1", :loose)]) and saved.examined == ["A", "B"]
    tab.click("Review and sign")
    expect tab.texts(css(".changes td")).join("|") == "A3|Stained|Sound|Better|B1|Sound|Loose|Worse"
    expect named_as_lost(tab).is_empty()
  })
}

test "the bench says that it's waiting, and can't sign, until an outage ends" {
  play(() => {
    (_, tab, _) = at_bench("A8", went_out_with: [])
    tab.click("Mark as examined")
    tab.set_network(:offline)
    for _ in 0..each(1, 2) { tab.click("A1 loose") }
    tab.click("Review and sign")
    wait(10m)
    expect tab.has_text(css("body"), "Please keep this page open")
      and tab.is_disabled("Sign as ann")
    tab.set_network(:ok)
    wait(1m)
    expect not tab.is_disabled("Sign as ann") and named_as_lost(tab).is_empty()
  })
}

// Ann presses these in an outage, and reloads the page before it's over.
fn lose(tab: BrowserTab, buttons: [Text]) {
  tab.set_network(:offline)
  for button in buttons { tab.click(button) }
  tab.reload()
  tab.set_network(:ok)
  wait(15s)
}

test "the bench and the review name each lost mark, until it's made again or dismissed" {
  set_time_limit(2m)
  play(() => {
    (ann, tab, key) = at_bench("A8", went_out_with: [("A3", :stained)])
    lose(tab, ["A2 missing", "A3 stained", "A5 loose", "A6 loose", "A6 loose", "Mark as examined"])
    lost: List<Text> = ["A2 missing", "A3 no longer stained", "A5 loose"]
    expect named_as_lost(tab) == lost and seen_by(ann, key).inspection.examined.is_empty()
    for button in ["Herbal", "Continue the check", "Mark as examined", "Review and sign"] {
      tab.click(button)
    }

    expect named_as_lost(tab, ".review") == lost
    tab.click("Dismiss A3 no longer stained")
    tab.click("Keep checking")
    tab.reload()
    for name in ["down", "m"] { tab.press(name) }
    expect named_as_lost(tab) == ["A5 loose"]

    open_check(ann, key, "phone").click("A5 loose")
    wait(5s)
    expect not tab.is_visible(css(".lost-marks"))
    expect seen_by(ann, key).inspection.findings
      == found([("A2", :missing), ("A3", :stained), ("A5", :loose)])
  })
}

test "a lost mark on a plate or an insert is named, and still is once the check is signed" {
  play(() => {
    (ann, first_tab, key) = at_bench("A4(A2+1)", "after A3: Map", went_out_with: [("A2+1", :loose)])
    first_tab.set_network(:offline)
    for button in ["Plate 1 missing", "A2+1 loose"] { first_tab.click(button) }
    first_tab.close()

    tab = open_check(ann, key)
    tab.set_network(:ok)
    expect named_as_lost(tab) == ["Plate 1 missing", "A2+1 no longer loose"]
    expect tab.has_text(css(".lost-marks"), "Make each one again")
    for button in ["Plate 1 missing", "Mark as examined", "Review and sign", "Sign as ann"] {
      tab.click(button)
    }

    expect tab.is_visible("1 leaf worse") and named_as_lost(tab) == ["A2+1 no longer loose"]
    expect tab.texts(css(".lost-marks p")) == ["These marks haven't been saved."]
  })
}

test "a refused mark takes its leaf's later presses and its gathering's passing with it" {
  play(() => {
    (ann, tab, key) = at_bench("A-B8", went_out_with: [("A2", :missing)])
    set_disk_fault(:full)
    for button in ["A2 stained", "A2 stained", "A4 loose", "Mark as examined", "Mark as examined"] {
      tab.click(button)
    }

    expect becomes_true(1m, () => not named_as_lost(tab).is_empty())
    set_disk_fault(:ok)
    wait(1m)
    saved = seen_by(ann, key).inspection
    expect saved.findings == found([("A2", :missing), ("A4", :loose)]) and saved.examined == ["B"]
    expect named_as_lost(tab) == ["A2 no longer stained"]
  })
}

test "marks are named after a new sign-in, if the session ended during the outage" {
  play(() => {
    (_, tab, _) = at_bench("A8", went_out_with: [])
    tab.set_network(:offline)
    for button in ["A2 missing", "A5 loose", "Mark as examined"] { tab.click(button) }
    cat = signed_in("admin")
    for is_disabled in [true, false] {
      cat.send(Server.people.set_disabled(id_of(cat, "ann"), is_disabled))
    }

    tab.set_network(:ok)
    wait(1m)
    sign_in_by_form(tab, "ann", "a-password")
    wait(15s)
    expect named_as_lost(tab) == ["A2 missing", "A5 loose"]
    expect tab.has_text(css("aside"), "0 of 1 gatherings examined")
  })
}

test "a device that can't store anything still saves its marks, or names them" {
  play(() => {
    (ann, tab, key) = at_bench("A8", went_out_with: [])
    tab.set_storage_full(true)
    tab.click("A1 loose")
    set_disk_fault(:full)
    tab.click("A2 missing")
    wait(1m)
    set_disk_fault(:ok)
    expect seen_by(ann, key).inspection.findings == found([("A1", :loose)])
    expect named_as_lost(tab) == ["A2 missing"]
  })
}

test "a mark is named if its check was signed on another device during the outage" {
  play(() => {
    (ann, tab, key) = at_bench("A8", went_out_with: [])
    tab.set_network(:offline)
    tab.click("A2 missing")
    wait(1m)
    finish(ann, key)
    tab.set_network(:ok)
    wait(1m)
    expect tab.is_visible("Signed by ann") and named_as_lost(tab) == ["A2 missing"]
    expect seen_by(ann, key).inspection.findings == found([])
  })
}

test "a mark that's lost from a discarded check isn't named in the next" {
  play(() => {
    (ann, tab, key) = at_bench("A8", went_out_with: [])
    lose(tab, ["A2 missing"])
    expect named_as_lost(tab) == ["A2 missing"]
    discard_check(ann, key)
    expect take_back(ann, (key.0, 1)) == key
    tab.reload()
    expect tab.is_visible("Gathering A") and named_as_lost(tab).is_empty()
  })
}

// Each is on a leaf of its own, so that no press hides another.
table Switch | gathering: Str | leaf: Str | flaw: Flaw {
  first      | "A"            | "A1"      | :missing
  second     | "A"            | "A2"      | :stained
  third      | "B"            | "B1"      | :loose
}

fn Switch.label(self) -> Text { "{@leaf} {@flaw.name}" }

type Trouble = offline | lost_replies | full_disk
type Step = press(Switch) | examine(Switch) | pause | trouble(Trouble) | recover | reopen
type Steps = List<Step> where it.size <= 8

fn Trouble.begin(self, tab: BrowserTab) {
  match self {
    :offline => tab.set_network(:offline)
    :lost_replies => tab.set_network(:lost_reply(100), optional: true)
    :full_disk => set_disk_fault(:full, optional: true)
  }
}

fn recover(tab: BrowserTab) {
  tab.set_network(:ok)
  set_disk_fault(:ok)
}

fn turn_to(tab: BrowserTab, signature: Str) {
  wait(1s)
  tab.click(css("[role=tab]", showing: signature))
}

fn is_on(tab: BrowserTab, switch: Switch) -> Bool {
  tab.attribute(switch.label(), "aria-pressed") == "true"
}

test "whatever goes wrong, a mark is saved or named, and no gathering is passed without its marks" (
  steps: Steps,
) {
  set_time_limit(5m)
  play(() => {
    (ann, tab, key) = at_bench("A-B2", went_out_with: [("A2", :stained)])

    // What the bench showed for each switch just after its last press, and when it was passed.
    var pressed = Map<Switch, Bool>(), passed = Map<Switch, Bool>()

    // Each run begins with a mark to lose, and a gathering that would be passed without it.
    opening: List<Step> = [:trouble(each(Trouble.all)), :press(:first), :pause, :examine(:first)]
    for step in opening + steps {
      match step {
        :press(switch) => {
          turn_to(tab, switch.gathering)
          pressed[switch] = not is_on(tab, switch)
          tab.click(switch.label())
          _ = passed.swap_remove(switch)
        }
        :examine(switch) => {
          turn_to(tab, switch.gathering)
          if not tab.is_visible("Mark as examined") { continue }
          for other in Switch.all.filter(it => it.gathering == switch.gathering) {
            passed[other] = is_on(tab, other)
          }

          tab.click("Mark as examined")
        }
        :pause => wait(25s)
        :trouble(kind) => kind.begin(tab)
        :recover => recover(tab)
        :reopen => {
          tab.reload()
          recover(tab)
          wait(15s)
        }
      }
    }

    wait(15s)
    recover(tab)
    wait(2m)
    saved = seen_by(ann, key).inspection
    var lost = List<Text>()
    for switch in Switch.all {
      is_saved_on = saved.findings.at(leaf_named(switch.leaf)).condition.has(switch.flaw)
      if pressed.get(switch) == some(not is_saved_on) {
        lost.push("{switch.leaf} {if is_saved_on { "no longer " } else { "" }}{switch.flaw.name}")
      }

      if saved.examined.has(switch.gathering) { expect passed.get(switch) != some(not is_saved_on) }
    }

    expect named_as_lost(tab).sorted() == lost
  })
}
