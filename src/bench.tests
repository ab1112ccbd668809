// Checking a book through the page.
import calls { Edit }
import test_tabs { css }
import server/scenarios { becomes_true, set_disk_fault, wait }
import ../share/condition { found, leaf_named }
import ./checks
import ./helpers {
  at_bench, begun, discard_check, drawn, entry_for, handle_of, kent_entry, open_check, open_shop,
  rewrite, seen_by, signed_in,
}
import ./main { play }

with scenarios, test_tabs

test "Check on the shelf opens the bench, where the keys work at once" {
  play(() => {
    (_, ann, id) = open_shop(entry_for("Herbal"))
    tab = ann.open_tab("/books/{id}")
    tab.click("Check on the shelf")
    tab.press("m")
    expect seen_by(ann, (id, 1)).inspection.findings == found([("A1", :missing)])
  })
}

test "a mark flags the leaf's partner, until it's taken off" {
  play(() => {
    (ann, tab, key) = at_bench()
    tab.click("B")
    for button in ["B2 loose", "B2 stained", "B5 missing"] { tab.click(button) }
    expect drawn(tab, ".endangered") == "B4 B7"
    expect tab.texts(css(".leaf-rows small")) == [
      "with B8", "with B7", "with B6", "Endangered by B5", "with B4", "with B3", "Endangered by B2",
      "with B1",
    ]

    tab.click("B5 missing")
    expect tab.texts(css(".totals dd")) == ["0", "", "1", "B2", "1", "B2", "1", "B7"]
    expect tab.texts(css("[aria-pressed=true]")) == ["Loose", "Stained"]
    expect tab.texts(css(".has-flaws")) == ["B"]
    expect tab.attribute(css("[data-leaf=B7]"), "data-tip")
      == "B7 is sound but endangered. Its partner is B2."
    expect seen_by(ann, key).inspection.findings == found([("B2", :loose_and_stained)])
  })
}

test "the bench goes on to each gathering that's left, even after a reload" {
  play(() => {
    (_, tab, _) = at_bench("A-D2")
    tab.click("C")
    tab.click("Mark as examined")
    expect tab.is_visible("Gathering D")
    tab.click("Mark as examined")
    expect tab.is_visible("Gathering A")
    tab.click("Mark as examined")
    tab.reload()
    expect tab.is_visible("Gathering B") and tab.is_visible("3 of 4 gatherings examined")
    tab.click("C examined")
    tab.click("Look again later")
    expect tab.is_visible("2 of 4 gatherings examined")
  })
}

test "quick marks all show at once and are all saved, on a bad connection" {
  play(() => {
    (ann, tab, key) = at_bench()
    tab.set_network(each(:lost_request(1), :lost_reply(1), :late_request(3s)))
    for button in ["A1 loose", "A1 stained", "A2 missing"] { tab.click(button) }
    expect drawn(tab, ".endangered") == "A3 A4"
    wait(45s)
    expect seen_by(ann, key).inspection.findings
      == found([("A1", :loose_and_stained), ("A2", :missing)])
  })
}

test "a mark that can't be saved is taken off, with a notice" {
  play(() => {
    (_, tab, _) = at_bench()
    set_disk_fault(:full)
    tab.click("A1 loose")
    wait(1m)
    expect drawn(tab, ".loose") == ""
      and tab.has_text(css("#notices"), "A1 loose: This site has no room to save that.")
  })
}

test "a double click passes only one gathering" {
  play(() => {
    (_, tab, _) = at_bench("A-C2")
    tab.double_click("Mark as examined")
    expect tab.is_visible("1 of 3 gatherings examined")
  })
}

test "a check is signed with its notes and remarks, even if the reply is lost" {
  play(() => {
    (_, tab, _) = at_bench()
    tab.click("Note on A3")
    tab.type("What do you see on A3?", "Candle wax")
    tab.click("Save")
    tab.click("A3 stained")
    tab.click("Add remarks")
    tab.type("Remarks on the binding, plates or anything else", "Joints rubbed")
    tab.click("Save")
    tab.click("Mark as examined")
    expect tab.is_disabled("Review and sign")
    tab.click("Mark as examined")
    tab.click("Review and sign")
    reviewed = tab.texts(css(".findings td"))
    expect reviewed == ["A3", "Stained", "A2, sound", "Candle wax"]

    tab.set_network(each(:ok, :lost_reply(1)))
    tab.click("Sign as ann")
    wait(45s)
    expect tab.is_visible("Signed by ann") and tab.is_visible("Joints rubbed")
    expect tab.texts(css(".findings td")) == reviewed
    expect not tab.is_visible("A3 stained") and not tab.is_visible("Discard this check")
  })
}

test "signing is stopped if the check has changed on another device" {
  play(() => {
    (ann, laptop, key) = at_bench("A4")
    laptop.click("Mark as examined")
    laptop.click("Review and sign")
    open_check(ann, key, "phone").click("A1 missing")
    laptop.click("Sign as ann")
    expect laptop.has_text(css("body"), "has changed since")
      and seen_by(ann, key).summary.sign_off is none
    expect laptop.has_text(css(".findings"), "A1, missing")
    laptop.click("Sign as ann")
    expect laptop.is_visible("Signed by ann")
  })
}

test "the review lists every marked or annotated leaf, however many there are" {
  play(() => {
    (ann, tab, key) = at_bench("A64")
    (handle, names) = (handle_of(ann, key), List.filled_by(60, i => "A{i + 1}"))
    for name in names {
      ann.send(Server.checks.mark(handle, leaf_named(name), :stained, true))
    }

    _ = ann.send(Server.checks.annotate(handle, leaf_named("A64"), Edit.of("", "Inscribed")))
    tab.click("Mark as examined")
    tab.click("Review and sign")
    expect tab.texts(css(".review .findings .leaf-name")) == names + ["A64"]
  })
}

test "a check can't be signed while a mark is still being saved" {
  play(() => {
    (_, tab, _) = at_bench("A4")
    tab.click("Mark as examined")
    tab.set_network(:late_request(3s))
    tab.click("A1 stained")
    tab.click("Review and sign")
    expect tab.is_disabled("Sign as ann")
    wait(15s)
    expect tab.texts(css(".findings .leaf-name")) == ["A1"] and not tab.is_disabled("Sign as ann")
  })
}

test "a book can be checked from the keyboard" {
  play(() => {
    (ann, tab, key) = at_bench("A4 B2 C2")
    for name in ["up", "m", "down", "down", "down", "down", "s", "up", "l"] { tab.press(name) }
    tab.key_down("e")
    tab.key_repeat("e")
    tab.key_up("e")
    tab.press("s")
    work = seen_by(ann, key).inspection
    expect work.findings
      == found([("A1", :missing), ("A4", :stained), ("A3", :loose), ("B1", :stained)])
    expect work.examined == ["A"]
    tab.press("n")
    expect tab.is_focused("What do you see on B1?")
  })
}

test "a checker is told if a cataloger discards their check" {
  play(() => {
    (_, tab, key) = at_bench()
    cat = signed_in("admin")
    discard_check(cat, key)
    wait(15s)
    expect tab.has_text(css("body"), "It may have been discarded.")
  })
}

test "a bench that was offline follows a check that replaced its own, in a shorter book" {
  play(() => {
    (cat, ann, id) = open_shop(kent_entry)
    key = begun(ann, id)
    tab = open_check(ann, key)
    tab.click("D")
    tab.set_network(:offline)
    discard_check(ann, key)
    _ = rewrite(cat, id, entry_for("Kent", "A8"))
    _ = begun(ann, id)
    tab.set_network(:ok)
    expect becomes_true(1m, () => tab.is_visible("Gathering A"))
  })
}
