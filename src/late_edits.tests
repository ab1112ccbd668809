// A checker has the bench open on two devices, and what one of them sends arrives late.
import test_tabs { BrowserTab, css }
import server/scenarios { wait }
import ../share/condition { Condition, Flaw, found, leaf_named }
import ./checks
import ./helpers { begun, discard_check, enter, handle_of, open_check, seen_by, signed_in }
import ./main { play }

with scenarios, test_tabs

test "a late stain doesn't take off a loose mark from another device" {
  play(() => {
    cat = signed_in("admin")
    key = begun(cat, enter(cat))
    laptop = open_check(cat, key, "laptop")
    laptop.set_network(:late_request(5s))
    laptop.click("A1 stained")
    open_check(cat, key, "phone").click("A1 loose")
    wait(15s)
    expect seen_by(cat, key).inspection.findings == found([("A1", :loose_and_stained)])
  })
}

// Only Missing hides another flaw, and a press that takes Missing off brings back what it hid.
test "a late press sets its own flaw, and leaves the others as the other device has them" {
  set_time_limit(2m)
  play(() => {
    cat = signed_in("admin")
    key = begun(cat, enter(cat, "Herbal", "A10"))
    (start, late, early) = (Condition.all, each(Flaw.all), each(Flaw.all))
    leaves = List.filled_by(start.size, i => "A{i + 1}")
    phone = open_check(cat, key, "phone")
    for i, leaf in leaves {
      for flaw in Flaw.all.filter(it => start[i].has(it)) { phone.click("{leaf} {flaw.name}") }
    }

    laptop = open_check(cat, key, "laptop")
    laptop.set_network(:late_request(10s))
    for leaf in leaves { laptop.click("{leaf} {late.name}") }
    for leaf in leaves { phone.click("{leaf} {early.name}") }
    between = seen_by(cat, key).inspection.findings
    wait(20s)

    saved = seen_by(cat, key).inspection.findings
    for i, leaf in leaves {
      (was, now) = (between.at(leaf_named(leaf)).condition, saved.at(leaf_named(leaf)).condition)
      expect was == start[i].marked(early, not start[i].has(early))

      // Each leaf was sound, so Missing only hides something if the phone's press put it on.
      is_found = was == :missing and now != :missing
      hidden = if is_found and start[i] != :missing { start[i] } else { Condition.sound }
      is_put_on = not start[i].has(late)
      expect now.has(late) == is_put_on
      for other in Flaw.all.filter(it => it != late) {
        is_ruled_out = is_put_on and (late == :missing or other == :missing)
        expect now.has(other) == ((was.has(other) and not is_ruled_out) or hidden.has(other))
      }
    }
  })
}

test "a gathering that was examined for a discarded check isn't examined in the next" {
  play(() => {
    cat = signed_in("admin")
    key = begun(cat, enter(cat))
    laptop = open_check(cat, key, "laptop")
    laptop.set_network(:late_request(5s))
    laptop.click("Mark as examined")
    discard_check(cat, key)
    expect begun(cat, key.0) == key
    wait(15s)
    expect seen_by(cat, key).inspection.examined.is_empty()
  })
}

type Work = mark | key_press | note | examine | look_again | remark

fn do_at_bench(tab: BrowserTab, work: Work) {
  match work {
    :mark => tab.click("A1 loose")
    :key_press => tab.press("m")
    :note => {
      tab.click("Note on A1")
      tab.type("What do you see on A1?", "Torn")
      tab.click("Save")
    }
    :examine => tab.click("Mark as examined")
    :look_again => {
      tab.click("B examined")
      tab.click("Look again later")
    }
    :remark => {
      tab.click("Add remarks")
      tab.type("Remarks on the binding, plates or anything else", "Rubbed")
      tab.click("Save")
    }
  }
}

test "late work changes the check that it was done in, and never one that has replaced it" {
  set_time_limit(2m)
  play(() => {
    cat = signed_in("admin")
    key = begun(cat, enter(cat))
    cat.send(Server.checks.set_examined(handle_of(cat, key), "B", true))
    laptop = open_check(cat, key, "laptop")
    laptop.set_network(:late_request(5s))
    do_at_bench(laptop, each(Work.all))

    is_replaced = each(true, false)
    if is_replaced {
      discard_check(cat, key)
      expect begun(cat, key.0) == key
      cat.send(Server.checks.set_examined(handle_of(cat, key), "B", true))
    }

    before = seen_by(cat, key).inspection
    wait(15s)
    expect (seen_by(cat, key).inspection == before) == is_replaced
    expect laptop.has_text(css("body"), "It may have been discarded.") == is_replaced
  })
}
