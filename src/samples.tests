import calls { Seen }
import test_tabs { css }
import server/scenarios
import ./catalog
import ./helpers { entry_of, joined, signed_in }
import ./main { play }
import ./register

test "a cataloger can load the samples, but only into an empty register" with scenarios, test_tabs {
  play(() => {
    (cat, ann) = (signed_in("admin"), joined("ann"))
    expect not ann.open_tab("/").is_visible("Try three sample books")
    expect ann.send(Server.samples.load()) fails e and e.kind is :forbidden

    tab = cat.open_tab("/")
    tab.click("Try three sample books")
    expect tab.has_text(css("dialog"), "You can remove each one until it's been checked.")
    tab.click("Load them")
    expect tab.texts(css("td .status")) == ["Not checked yet", "Not checked yet", "Not checked yet"]
    expect cat.send(Server.samples.load()) fails e and e.message.contains("an empty register")
  })
}

test "the samples come with no checks and no loans, so they can be removed" with scenarios {
  play(() => {
    cat = signed_in("admin")
    cat.send(Server.samples.load())
    listed = cat.send(Server.register.books())
    expect listed.size == 3 and listed.all(book => book.status == :not_checked)
    expect cat.send(Server.register.all_loans()).is_empty()
    for book in listed {
      cat.send(Server.catalog.remove(book.id, Seen.of(entry_of(cat, book.id))))
    }

    expect cat.send(Server.register.books()).is_empty()
  })
}
