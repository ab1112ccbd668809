import test_tabs { css }
import server/scenarios
import ./account { joined, signed_in }
import ./main { play }

test "a cataloger can load the samples, but only into an empty register" with scenarios, test_tabs {
  play(() => {
    (cat, ann) = (signed_in("admin"), joined("ann"))
    expect not ann.open_tab("/").is_visible("Try three sample books")
    expect ann.send(Server.samples.load()) fails e and e.kind is :forbidden

    tab = cat.open_tab("/")
    tab.click("Try three sample books")
    tab.click("Load them")
    expect tab.texts(css("td .status")) == ["On the shelf", "Overdue", "Not checked yet"]
    expect cat.send(Server.samples.load()) fails e and e.message.contains("an empty register")
  })
}
