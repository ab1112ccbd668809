import tasks
import test_tabs
import server/scenarios { anonymous, checkpoint }
import ./helpers { id_of, invited, mailed_code, send_invitation, signed_in }
import ./main { play }
import ./people
import ./reset

test "a cataloger invites another, demotes them, and disables them" with scenarios, test_tabs {
  play(() => {
    (office, since) = (signed_in("admin").open_tab("/account"), checkpoint())
    office.click("People")
    office.type("Their name", "ann")
    office.type("Their email", "ann@example.com")
    office.type("Their role", "cataloger")
    office.click("Invite")
    anonymous().send(Server.reset.set_password(mailed_code("ann", since), "a-password"))

    ann = signed_in("ann")
    expect ann.send(Server.people.list()).size == 2
    office.click("Make ann@example.com assistant")
    expect ann.send(Server.people.list()) fails e and e.kind is :forbidden
    office.click("Disable ann@example.com")
    expect ann.send(Server.people.list()) fails e and e.kind is :signed_out
  })
}

test "an assistant can't invite anyone, give a role or disable an account" with scenarios {
  play(() => {
    ((ann, ann_id), (_, bo_id)) = (invited("ann"), invited("bo"))
    inviting = Server.people.invite("cy", "cy@example.com", :assistant)
    expect ann.send(inviting) fails e and e.kind is :forbidden
    expect ann.send(Server.people.set_role(ann_id, :cataloger)) fails e and e.kind is :forbidden
    expect ann.send(Server.people.set_disabled(bo_id, true)) fails e and e.kind is :forbidden
  })
}

test "a withdrawn invitation lets nobody in, and one that's been accepted can't be withdrawn"
    with scenarios {
  play(() => {
    (cat, (ann, ann_id)) = (signed_in("admin"), invited("ann"))
    code = send_invitation(cat, "bo")
    cat.send(Server.people.withdraw(id_of(cat, "bo")))
    expect anonymous().send(Server.reset.set_password(code, "a-password")) fails e
      and e.kind is :invalid
    expect cat.send(Server.people.withdraw(ann_id)) fails e and e.kind is :invalid
    expect ann.send(Server.account.my_name()) == "ann"
  })
}

test "a cataloger can disable another, even the first, but not themselves" with scenarios {
  play(() => {
    ((ann, ann_id), first) = (invited("ann", :cataloger), signed_in("admin"))
    ann.send(Server.people.set_disabled(id_of(ann, "admin"), true))
    expect first.send(Server.people.list()) fails e and e.kind is :signed_out
    expect ann.send(Server.people.set_disabled(ann_id, true)) fails e and e.kind is :forbidden
  })
}

test "of two catalogers who disable or demote each other at once, one is left" with scenarios {
  play(() => {
    ((ann, ann_id), first) = (invited("ann", :cataloger), signed_in("admin"))
    (rivals, is_disabling) = ([id_of(ann, "admin"), ann_id], each(true, false))
    team = [ann, first]
    statuses = simulate(only: [], () => tasks.map_index(2, i => {
      if is_disabling {
        return team[i].post_call(Server.people.set_disabled(rivals[i], true)).status()
      }

      team[i].post_call(Server.people.set_role(rivals[i], :assistant)).status()
    }))

    expect statuses.count(status => status == 200) == 1
    expect team.map(person => person.post_call(Server.people.list()).status() == 200)
      == statuses.map(status => status == 200)
  })
}

test "a cataloger corrects names, so that an assistant can't sign as someone else"
    with scenarios, test_tabs {
  play(() => {
    (ann, ann_id) = invited("ann")
    expect ann.send(Server.people.rename(ann_id, Edit.of("ann", "bo"))) fails e
      and e.kind is :forbidden
    tab = signed_in("admin").open_tab("/people")
    tab.click("Rename admin@example.com")
    tab.type("The name that they sign with", "Ida Thorne")
    tab.click("Save")
    expect signed_in("admin").send(Server.account.my_name()) == "Ida Thorne"
  })
}
