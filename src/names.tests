// Whose name is whose, and the name that a signature is shown with.
import calls { Edit }
import tasks
import test_tabs { css }
import server/scenarios { TestClient, checkpoint, start, wait }
import ./account
import ./helpers { begun, enter, finish, id_of, invited, open_check, signed_in }
import ./main { play }
import ./people
import ./state { State, UserName }

with scenarios

fn rename_to(cataloger: TestClient, id: Str, name: UserName) {
  person = cataloger.send(Server.people.list()).first_where(it => it.id == id)
  was = person?.name else panic("not listed")
  _ = cataloger.send(Server.people.rename(id, Edit.of(was, name)))
}

const taken = "Someone else has that name."

test "nobody is renamed or invited under a colleague's name" {
  play(() => {
    ((_, ann_id), (cy, cy_id)) = (invited("Ann"), invited("Cy", :cataloger))
    if each(false, true) { cy.send(Server.people.set_disabled(ann_id, true)) }
    for name in ["Ann", " ann "] {
      expect rename_to(cy, cy_id, name) fails e and e.message == taken
    }

    expect cy.send(Server.people.invite("ANN", "new@example.com", :assistant)) fails e
      and e.message == taken
    rename_to(cy, cy_id, "CY")
    for _ in 0..2 {
      cy.send(Server.people.invite("Bo", "bo@example.com", :assistant))
    }

    expect cy.send(Server.people.list()).map(it => it.name).sorted()
      == ["Ann", "Bo", "CY", "Cataloger"]
  })
}

test "an invitation holds its name until it's withdrawn, and a refused one mails nothing"
    with test_tabs {
  play(() => {
    cat = signed_in("admin")
    cat.send(Server.people.invite("Émile", "emile@example.com", :assistant))
    (tab, since) = (cat.open_tab("/people"), checkpoint())
    tab.click("Rename admin@example.com")
    tab.type("The name that they sign with", "ÉMILE")
    tab.click("Save")
    expect tab.has_text(css("dialog"), taken)
    tab.click("Cancel")

    tab.type("Their name", "émile")
    tab.type("Their email", "bo@example.com")
    tab.click("Invite")
    wait(1m)
    expect tab.is_visible(taken) and since.outgoing_calls("MAIL bo@").is_empty()
    tab.click("Delete emile@example.com")
    tab.click("Invite")
    expect tab.has_text(css(".list"), "émile (bo@example.com)")
  })
}

test "of two people who are given one name at once, one gets it" {
  play(() => {
    (cat, (cy, cy_id)) = (signed_in("admin"), invited("Cy", :cataloger))
    replies = simulate(only: [], () => tasks.map_index(2, i => {
      if i == 0 {
        return cy.post_call(Server.people.rename(cy_id, Edit.of("Cy", "Ann")))
      }

      cat.post_call(Server.people.invite("Ann", "ann@example.com", :assistant))
    }))

    expect replies.count(reply => reply.contains(taken)) == 1
    expect cat.send(Server.people.list()).count(it => it.name == "Ann") == 1
  })
}

test "accounts that already share a name can keep it or leave it, and nobody can join them" {
  var db = State {}
  for id in ["first", "second"] { db.names.insert(id, "Ann") }
  account.give_name(edit db, "first", each("Ann", "ANN"))
  expect account.give_name(edit db, "third", "Ann") fails _
  account.give_name(edit db, "first", "Ann B")
  expect account.give_name(edit db, "first", "Ann") fails _
}

test "a cataloger who is added at start-up gets the first name that's free" {
  play(() => {
    (_, ann_id) = invited("Ann")
    rename_to(signed_in("admin"), ann_id, " cataloger 3")
    for (address, name) in [("second", "Cataloger 2"), ("third", "Cataloger 4")] {
      start(["ADMIN_EMAIL={address}@example.com"])
      expect signed_in(address).send(Server.account.my_name()) == name
    }

    rename_to(signed_in("admin"), id_of(signed_in("admin"), "admin"), "Ida")
    start(["ADMIN_EMAIL=fourth@example.com"])
    expect signed_in("fourth").send(Server.account.my_name()) == "Cataloger"
  })
}

test "a check that was signed under a borrowed name says whose account signed it" with test_tabs {
  play(() => {
    ((ann, ann_id), (cy, cy_id)) = (invited("Ann"), invited("Cy", :cataloger))
    id = enter(cy)
    finish(ann, begun(ann, id))
    rename_to(cy, ann_id, "Ann B")
    rename_to(cy, cy_id, "Ann")
    finish(cy, begun(cy, id))
    rename_to(cy, cy_id, "Cy")
    rename_to(cy, ann_id, "Ann")

    tab = open_check(ann, (id, 2))
    expect tab.texts(css(".seal strong")) == ["Signed by Ann (now Cy)"]
    tab.visit("/books/{id}/checks/1")
    expect tab.texts(css(".seal strong")) == ["Signed by Ann"]
    tab.visit("/books/{id}")
    expect tab.texts(css(".history small")) == ["Ann (now Cy) · Mar 1, 2027", "Ann · Mar 1, 2027"]
    tab.visit("/books/{id}/compare")
    expect tab.texts(css(".side small")).map(line => Text(line.cut(',').0))
      == ["Signed by Ann", "Signed by Ann (now Cy)"]
  })
}

test "each page that prints a signature gives its account's present name, if that has changed"
    with test_tabs {
  set_time_limit(2m)
  play(() => {
    (cat, (ann, ann_id)) = (signed_in("admin"), invited("Ann"))
    id = enter(cat)
    for _ in 0..2 { finish(ann, begun(ann, id)) }
    (name, signer) = each(("Ann", "Ann"), ("ANN", "Ann (now ANN)"), ("Di", "Ann (now Di)"))
    rename_to(cat, ann_id, "Bo")
    rename_to(cat, ann_id, name)

    // It's the account that counts, even if it's disabled and its old name is someone else's.
    if name == "Di" {
      cat.send(Server.people.set_disabled(ann_id, true))
      rename_to(cat, id_of(cat, "admin"), "Ann")
    }

    (page, signatures) = each(("", 2), ("/checks/1", 1), ("/compare", 2))
    tab = cat.open_tab("/books/{id}{page}")
    tab.set_printing(true)
    shown = tab.texts(css("main"))[0]
    expect shown.split_text(signer).list().size - 1 == signatures
    rest = shown.replace(signer, "")
    expect ["Ann", "Bo", "(now"].all(word => not rest.contains(word))
  })
}
