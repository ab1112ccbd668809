// What's typed in a dialog isn't thrown away unasked.
import test_tabs { BrowserTab, css }
import server/scenarios { wait }
import ./helpers { at_bench, enter, joined, lend, seen_by, signed_in }
import ./main { play }

with scenarios, test_tabs

fn click_outside(tab: BrowserTab) {
  tab.point_at(css("dialog[open]"), -10.0, -10.0)
  tab.pointer_down()
  tab.pointer_up()
  wait(1s)
}

test "a click beside the remarks box leaves it open, and Save keeps the text" {
  play(() => {
    (ann, tab, key) = at_bench()
    tab.click("Add remarks")
    tab.type("Remarks on the binding, plates or anything else", "Upper board now detached")
    click_outside(tab)
    expect tab.is_visible("Save")
    tab.click("Save")
    expect seen_by(ann, key).inspection.remarks == "Upper board now detached"
  })
}

// Every box that has a field.
table Form | button: Str              | field: Str                                        | typed: Str {
  note     | "Note on A2"             | "What do you see on A2?"                          | "Small spot"
  remarks  | "Add remarks"            | "Remarks on the binding, plates or anything else" | "Rubbed"
  send_out | "Send out"               | "Which fair?"                                     | "York"
  amend    | "Change the loan"        | "Which fair?"                                     | "Bath"
  rename   | "Rename ann@example.com" | "The name that they sign with"                    | "Annabel"
}

// Opens the screen that has the form's button.
fn Form.screen(self) -> BrowserTab {
  if self is :note | :remarks { return at_bench().1 }
  (cat, _) = (signed_in("admin"), joined("ann"))
  id = enter(cat)
  if self == :amend { _ = lend(cat, id) }
  cat.open_tab(if self == :rename { "/people" } else { "/books/{id}" })
}

fn is_open(tab: BrowserTab) -> Bool { tab.is_visible(css("dialog[open]")) }

type Exit = save | cancel | escape

test "a box that has been typed in only closes by Save, Cancel or Escape, and only Save saves" {
  set_time_limit(3m)
  play(() => {
    form = each(Form.all)
    tab = form.screen()

    // There's nothing to lose yet.
    tab.click(form.button)
    click_outside(tab)
    expect not is_open(tab)

    for exit in [Exit.cancel, :escape, :save] {
      tab.click(form.button)
      expect tab.value(form.field) != form.typed
      tab.type(form.field, form.typed)
      click_outside(tab)
      expect is_open(tab)
      tab.finger_down(css("dialog[open]"), -10.0, -10.0)
      tab.finger_up()
      wait(1s)
      expect is_open(tab) and tab.value(form.field) == form.typed
      match exit {
        :save => tab.click(css("dialog[open] .primary"))
        :cancel => tab.click("Cancel")
        :escape => tab.press("escape")
      }

      wait(1s)
      expect not is_open(tab)
      expect tab.has_text(css("main"), form.typed) == (exit == :save)
    }
  })
}
