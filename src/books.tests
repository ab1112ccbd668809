import test_tabs
import server/scenarios { anonymous }
import ./account { joined }
import ./main { play }

test "the register starts empty, and is closed to visitors" with scenarios, test_tabs {
  play(() => {
    expect joined("ann").open_tab("/").is_visible("No books yet")
    expect anonymous().send(Server.books.list()) fails e and e.kind is :signed_out
  })
}
