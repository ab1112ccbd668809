import calls { Edit }
import server/access_test { Customer }
import server/scenarios { anonymous }
import server/two_worlds
import ../share/collation { Leaf }
import ./checks
import ./helpers {
  amend_to, begun, enter, finish, handle_of, invited, joined, lend, signed_in, terms_for,
}
import ./loans
import ./main { play }
import ./people

// Everyone in the shop works on the same books, so this tests the roles. It finds each export by
// itself.
test "each route refuses those who may not use it" with scenarios {
  set_time_limit(5m)
  access_test.run(play, set_up_shop, [:shared("/*")])
}

// This plays a scene twice, changing only a secret, and fails if any route then sends an outsider
// something different.
test "only a cataloger can tell what someone's email address is" with scenarios {
  set_time_limit(5m)
  two_worlds.run(play, worlds => {
    (admin, (bo, _)) = (signed_in("admin"), invited("bo"))
    _ = worlds.secretly_either(
      owner: admin,
      outsiders: [bo, anonymous()],
      () => admin.post_call(Server.people.invite("Ann", "ann@example.com", :assistant)),
      () => admin.post_call(Server.people.invite("Ann", "amy@example.com", :assistant)),
    )
    expect enter(bo) fails _ and enter(anonymous()) fails _
  })
}

test "a visitor can't tell who has borrowed a book" with scenarios {
  set_time_limit(5m)
  two_worlds.run(play, worlds => {
    (cataloger, _) = invited("cat", :cataloger)
    id = enter(cataloger)
    _ = worlds.secretly(owner: cataloger, outsiders: [anonymous()], () => {
      cataloger.post_call(Server.loans.send_out(id, terms_for("Lady Ashby")))
    })

    expect enter(anonymous()) fails _
  })
}

const only_for_catalogers =
  "/_calls/people/* /_calls/catalog/* /_calls/loans/set_sold /_calls/samples/*"

// What a leaver may use comes after `except`, so that a route that's added later is tested too.
const only_for_the_shop = """
  /_calls/* except /_calls/account/join /_calls/account/sign_in /_calls/reset/*
  /_calls/session /_calls/sign_out
  """

// This is called twice on one server, with different names.
fn set_up_shop(name: Str) -> Customer {
  (cataloger, assistant) = (signed_in("admin"), joined(name))
  (leaver, leaver_id) = invited("left-{name}", :cataloger)
  cataloger.send(Server.people.set_disabled(leaver_id, true))
  (_, id) = (enter(cataloger, "new-{name}"), enter(cataloger, name))
  finish(assistant, begun(assistant, id), [("A1", :loose)])
  _ = begun(assistant, id)
  mark_a_plate(cataloger, assistant, "atlas-{name}")
  finish(assistant, lend(assistant, enter(cataloger, "out-{name}"), terms_for(name)))
  leaving = lend(assistant, enter(cataloger, "going-{name}"), terms_for(name))
  var to_a_customer = terms_for(name)
  to_a_customer.borrower.kind = :customer
  amend_to(assistant, leaving, terms_for(name), to_a_customer)
  Customer {
    people: [cataloger, copy assistant],
    refused: [(assistant, only_for_catalogers), (leaver, only_for_the_shop)],
  }
}

fn mark_a_plate(cataloger: scenarios.TestClient, assistant: scenarios.TestClient, title: Str) {
  id = enter(cataloger, title, plates: "after A1: Map")
  handle = handle_of(assistant, begun(assistant, id))
  plate = Leaf { signature: "A", number: 1, addition: :plate(:after, 1) }
  assistant.send(Server.checks.mark(handle, plate, :loose, true))
  _ = assistant.send(Server.checks.annotate(handle, plate, Edit.of("", "Torn")))
}
