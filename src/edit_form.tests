// A check begins while a cataloger has the book's edit form open.
import test_tabs { BrowserTab, css }
import server/scenarios { becomes_true, wait }
import ./helpers {
  begun, discard_check, enter, entry_for, entry_of, joined, kent_entry, lend, only_captions,
  open_shop, rewrite, signed_in,
}
import ./main { play }

with scenarios, test_tabs

test "an open form locks its gatherings when someone begins a check" {
  play(() => {
    cat = signed_in("admin")
    id = enter(cat)
    tab = cat.open_tab("/books/{id}/edit")
    tab.type("Gatherings", "A2")
    tab.type("Title", "Herball")
    _ = begun(joined("ann"), id)
    expect becomes_true(15s, () => tab.has_text(css("form"), "its gatherings are fixed"))
    expect tab.value("Gatherings") == "A⁴ B⁸" and not tab.is_visible("Remove this book")
    tab.click("Save")
    expect tab.texts(css("h1")) == ["Herball"]
  })
}

test "once someone begins a check, an open form only saves its plates' captions" {
  play(() => {
    (cat, ann, id) = open_shop(kent_entry)
    tab = cat.open_tab("/books/{id}/edit")
    saved = tab.value("Plates")
    expect saved.starts_with("before π1: Portrait\nafter B2")
    corrected = saved.replace("Dover", "Deal")
    tab.type("Plates", corrected + "\nat end: Index")
    tab.type("Title", "Kent Surveyed")
    _ = begun(ann, id)
    expect becomes_true(15s, () => tab.has_text(css("form"), "only the captions can be corrected"))
    expect tab.value("Plates") == corrected + "\nat end: Index"
    tab.click("Save")
    expect tab.is_visible(only_captions) and tab.is_focused("Plates")
    expect entry_of(cat, id).plates == saved

    tab.type("Plates", corrected)
    tab.click("Save")
    expect tab.texts(css("h1")) == ["Kent Surveyed"]
    expect entry_of(cat, id).plates == corrected
  })
}

fn warning(tab: BrowserTab) -> Text { tab.texts(css("form .alert")).join("|") }

fn cannot_save(typed: Str) -> Text {
  "A check of this book has begun, so your change to the gatherings can't be saved. You had typed “{typed}”."
}

test "the form warns that a change to the formula can't be saved, and saves the rest" {
  play(() => {
    (cat, ann) = (signed_in("admin"), joined("ann"))
    id = enter(cat, "Herbal", "A-D8")
    tab = cat.open_tab("/books/{id}/edit")
    is_changed = each(true, false)
    if is_changed { tab.type("Gatherings", "A-D8 E4") }
    tab.type("Description", "Calf")
    key = lend(ann, id)
    wait(2s)
    expect tab.value("Gatherings") == "A–D⁸"
    expect warning(tab) == if is_changed { cannot_save("A-D8 E4") } else { "" }
    tab.click("Save")
    expect tab.is_visible("Calf") and tab.is_visible("A–D⁸ · 32 leaves in 4 gatherings")

    discard_check(ann, key)
    tab.click("Edit")
    tab.type("Gatherings", "A-D8 E4")
    tab.click("Save")
    expect tab.is_visible("A–D⁸ E⁴ · 36 leaves in 5 gatherings")
  })
}

// How the form learns of the check.
type News = at_once | after_an_outage | by_saving | by_reloading

// `typed` goes in the field, if anything does, and `is_change` is whether it alters the book.
table Typing  | typed: Str? | is_change: Bool {
  nothing     | none        | false
  same_book   | "A8 B-D8"   | false
  more_leaves | "A-D8 E4"   | true
  half_typed  | "A-D8 ("    | true
}

test "however the form learns of a check, it quotes a change to the formula, and nothing else" {
  set_time_limit(3m)
  play(() => {
    (cat, ann) = (signed_in("admin"), joined("ann"))
    id = enter(cat, "Herbal", "A-D8")
    tab = cat.open_tab("/books/{id}/edit")
    (typing, news) = (each(Typing.all), each(News.all))
    if typing.typed is some(typed) { tab.type("Gatherings", typed) }
    tab.type("Description", "Calf")
    if news != :at_once { tab.set_network(:offline) }
    _ = begun(ann, id)
    if news == :by_saving { tab.click("Save") }
    if news == :by_reloading { tab.reload() }
    tab.set_network(:ok)
    wait(30s)

    // A reloaded form starts out locked, so the page itself quotes what it couldn't put back.
    typed = typing.typed else ""
    if news == :by_reloading {
      expect tab.has_text(css("body"), "You had typed: “{typed}”") == (typed != "")
    }

    is_warned = typing.is_change and news != :by_reloading
    expect warning(tab) == if is_warned { cannot_save(typed) } else { "" }
    if news != :by_saving or typing.is_change {
      expect tab.value("Gatherings") == "A–D⁸"
      tab.click("Save")
    }

    expect tab.is_visible("Calf") and tab.is_visible("A–D⁸ · 32 leaves in 4 gatherings")
  })
}

test "another cataloger's change to the formula isn't taken for one's own" {
  play(() => {
    cat = signed_in("admin")
    id = enter(cat, "Herbal", "A-D8")
    tab = cat.open_tab("/books/{id}/edit")
    tab.type("Description", "Calf")
    if each(false, true) { tab.set_network(:offline) }
    _ = rewrite(cat, id, entry_for("Herbal", "A-C8"))
    _ = begun(cat, id)
    tab.set_network(:ok)
    wait(30s)
    expect tab.value("Gatherings") == "A–C⁸" and warning(tab) == ""
  })
}

test "if the check is discarded while the form is open, the change can be made again" {
  play(() => {
    cat = signed_in("admin")
    id = enter(cat, "Herbal", "A-D8")
    tab = cat.open_tab("/books/{id}/edit")
    tab.type("Gatherings", "A-D8 E4")
    key = begun(cat, id)
    wait(2s)
    discard_check(cat, key)
    wait(2s)
    expect warning(tab)
      == "The check has been discarded, so you can make your change to the gatherings again. You had typed “A-D8 E4”."
    tab.type("Gatherings", "A-D8 E4")
    tab.click("Save")
    expect tab.is_visible("A–D⁸ E⁴ · 36 leaves in 5 gatherings")
  })
}
