// What's typed isn't thrown away unasked.
import test_tabs { BrowserTab, css }
import server/scenarios { wait }
import ./helpers {
  at_bench, begun, discard_check, enter, entry_for, joined, lend, rewrite, seen_by, signed_in,
}
import ./main { play }

with scenarios, test_tabs

fn click_outside(tab: BrowserTab) {
  tab.point_at(css("dialog[open]"), -10.0, -10.0)
  tab.pointer_down()
  tab.pointer_up()
  wait(1s)
}

test "a click beside the remarks box leaves it open, and Save keeps the text" {
  play(() => {
    (ann, tab, key) = at_bench()
    tab.click("Add remarks")
    tab.type("Remarks on the binding, plates or anything else", "Upper board now detached")
    click_outside(tab)
    expect tab.is_visible("Save")
    tab.click("Save")
    expect seen_by(ann, key).inspection.remarks == "Upper board now detached"
  })
}

// Every box that has a field.
table Form | button: Str              | field: Str                                        | typed: Str {
  note     | "Note on A2"             | "What do you see on A2?"                          | "Small spot"
  remarks  | "Add remarks"            | "Remarks on the binding, plates or anything else" | "Rubbed"
  send_out | "Send out"               | "Which fair?"                                     | "York"
  amend    | "Change the loan"        | "Which fair?"                                     | "Bath"
  rename   | "Rename ann@example.com" | "The name that they sign with"                    | "Annabel"
}

// Opens the screen that has the form's button.
fn Form.screen(self) -> BrowserTab {
  if self is :note | :remarks { return at_bench().1 }
  (cat, _) = (signed_in("admin"), joined("ann"))
  id = enter(cat)
  if self == :amend { _ = lend(cat, id) }
  cat.open_tab(if self == :rename { "/people" } else { "/books/{id}" })
}

fn is_open(tab: BrowserTab) -> Bool { tab.is_visible(css("dialog[open]")) }

type Exit = save | cancel | escape

test "a box that has been typed in only closes by Save, Cancel or Escape, and only Save saves" {
  set_time_limit(3m)
  play(() => {
    form = each(Form.all)
    tab = form.screen()

    // There's nothing to lose yet.
    tab.click(form.button)
    click_outside(tab)
    expect not is_open(tab)

    for exit in [Exit.cancel, :escape, :save] {
      tab.click(form.button)
      expect tab.value(form.field) != form.typed
      tab.type(form.field, form.typed)
      click_outside(tab)
      expect is_open(tab)
      tab.finger_down(css("dialog[open]"), -10.0, -10.0)
      tab.finger_up()
      wait(1s)
      expect is_open(tab) and tab.value(form.field) == form.typed
      match exit {
        :save => tab.click(css("dialog[open] .primary"))
        :cancel => tab.click("Cancel")
        :escape => tab.press("escape")
      }

      wait(1s)
      expect not is_open(tab)
      expect tab.has_text(css("main"), form.typed) == (exit == :save)
    }
  })
}

// ## A check begins while the edit form is open

fn warning(tab: BrowserTab) -> Text { tab.texts(css("form .alert")).join("|") }

fn cannot_save(typed: Str) -> Text {
  "A check of this book has begun, so your change to the gatherings can't be saved. You had typed “{typed}”."
}

test "the form warns that a change to the formula can't be saved, and saves the rest" {
  play(() => {
    (cat, ann) = (signed_in("admin"), joined("ann"))
    id = enter(cat, "Herbal", "A-D8")
    tab = cat.open_tab("/books/{id}/edit")
    is_changed = each(true, false)
    if is_changed { tab.type("Gatherings", "A-D8 E4") }
    tab.type("Description", "Calf")
    key = lend(ann, id)
    wait(2s)
    expect tab.value("Gatherings") == "A–D⁸"
    expect warning(tab) == if is_changed { cannot_save("A-D8 E4") } else { "" }
    tab.click("Save")
    expect tab.is_visible("Calf") and tab.is_visible("A–D⁸ · 32 leaves in 4 gatherings")

    discard_check(ann, key)
    tab.click("Edit")
    tab.type("Gatherings", "A-D8 E4")
    tab.click("Save")
    expect tab.is_visible("A–D⁸ E⁴ · 36 leaves in 5 gatherings")
  })
}

// How the form learns of the check.
type News = at_once | after_an_outage | by_saving | by_reloading

// `typed` goes in the field, if anything does, and `is_change` is whether it alters the book.
table Typing  | typed: Str? | is_change: Bool {
  nothing     | none        | false
  same_book   | "A8 B-D8"   | false
  more_leaves | "A-D8 E4"   | true
  half_typed  | "A-D8 ("    | true
}

test "however the form learns of a check, it quotes a change to the formula, and nothing else" {
  set_time_limit(3m)
  play(() => {
    (cat, ann) = (signed_in("admin"), joined("ann"))
    id = enter(cat, "Herbal", "A-D8")
    tab = cat.open_tab("/books/{id}/edit")
    (typing, news) = (each(Typing.all), each(News.all))
    if typing.typed is some(typed) { tab.type("Gatherings", typed) }
    tab.type("Description", "Calf")
    if news != :at_once { tab.set_network(:offline) }
    _ = begun(ann, id)
    if news == :by_saving { tab.click("Save") }
    if news == :by_reloading { tab.reload() }
    tab.set_network(:ok)
    wait(30s)

    // A reloaded form starts out locked, so the page itself quotes what it couldn't put back.
    typed = typing.typed else ""
    if news == :by_reloading {
      expect tab.has_text(css("body"), "You had typed: “{typed}”") == (typed != "")
    }

    is_warned = typing.is_change and news != :by_reloading
    expect warning(tab) == if is_warned { cannot_save(typed) } else { "" }
    if news != :by_saving or typing.is_change {
      expect tab.value("Gatherings") == "A–D⁸"
      tab.click("Save")
    }

    expect tab.is_visible("Calf") and tab.is_visible("A–D⁸ · 32 leaves in 4 gatherings")
  })
}

test "another cataloger's change to the formula isn't taken for one's own" {
  play(() => {
    cat = signed_in("admin")
    id = enter(cat, "Herbal", "A-D8")
    tab = cat.open_tab("/books/{id}/edit")
    tab.type("Description", "Calf")
    if each(false, true) { tab.set_network(:offline) }
    _ = rewrite(cat, id, entry_for("Herbal", "A-C8"))
    _ = begun(cat, id)
    tab.set_network(:ok)
    wait(30s)
    expect tab.value("Gatherings") == "A–C⁸" and warning(tab) == ""
  })
}

test "if the check is discarded while the form is open, the change can be made again" {
  play(() => {
    cat = signed_in("admin")
    id = enter(cat, "Herbal", "A-D8")
    tab = cat.open_tab("/books/{id}/edit")
    tab.type("Gatherings", "A-D8 E4")
    key = begun(cat, id)
    wait(2s)
    discard_check(cat, key)
    wait(2s)
    expect warning(tab)
      == "The check has been discarded, so you can make your change to the gatherings again. You had typed “A-D8 E4”."
    tab.type("Gatherings", "A-D8 E4")
    tab.click("Save")
    expect tab.is_visible("A–D⁸ E⁴ · 36 leaves in 5 gatherings")
  })
}
