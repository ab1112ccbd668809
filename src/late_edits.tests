// A checker has the bench open on two devices, and what one of them sends arrives late.
import test_tabs { BrowserTab }
import server/scenarios { TestClient, wait }
import ../share/condition { found }
import ./account { signed_in }
import ./catalog { enter }
import ./checks { begun, seen_by }
import ./main { play }
import ./state { CheckKey }

with scenarios, test_tabs

fn bench_on(device: Str, person: TestClient, key: CheckKey) -> BrowserTab {
  person.open_tab("/books/{key.0}/checks/{key.1}", browser: device)
}

test "a late stain doesn't take off a loose mark from another device" {
  play(() => {
    cat = signed_in("admin")
    key = begun(cat, enter(cat))
    laptop = bench_on("laptop", cat, key)
    laptop.set_network(:late_request(5s))
    laptop.click("A1 stained")
    bench_on("phone", cat, key).click("A1 loose")
    wait(15s)
    expect seen_by(cat, key).inspection.findings == found([("A1", :loose_and_stained)])
  })
}
