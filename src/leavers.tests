// What becomes of a cataloger's invitations when they're disabled or demoted.
import tasks
import server/scenarios { TestClient, anonymous, checkpoint, start, wait }
import ./account
import ./helpers { id_of, invited, send_invitation, signed_in }
import ./main { play, play_forgetting_inviters }
import ./people
import ./reset
import ./roles { Role }

with scenarios

fn is_accepted(code: Str) -> Bool {
  anonymous().send(Server.reset.set_password(code, "a-password")) catch e {
    expect e.kind is :invalid
    return false
  }

  true
}

fn names_listed(cataloger: TestClient) -> List<Text> {
  cataloger.send(Server.people.list()).map(person => person.name).sorted()
}

test "a leaver's invitations end for good, unless they were accepted or sent again by another" {
  play(() => {
    (cat, (cy, cy_id)) = (signed_in("admin"), invited("cy", :cataloger))
    codes = ["x", "y", "z"].map(name => send_invitation(cy, name, :cataloger))
    expect is_accepted(codes[1])
    newest = send_invitation(cat, "z", :cataloger)
    if each("disabled", "demoted") == "disabled" {
      for is_disabled in [true, false] { cat.send(Server.people.set_disabled(cy_id, is_disabled)) }
    } else {
      for role in [Role.assistant, :cataloger] { cat.send(Server.people.set_role(cy_id, role)) }
    }

    expect not is_accepted(codes[0])
    expect names_listed(cat) == ["Cataloger", "cy", "y", "z"]
    wait(11m)
    since = checkpoint()
    anonymous().send(Server.reset.send_link("x@example.com"))
    wait(1m)
    expect since.outgoing_calls("MAIL").is_empty()
    expect signed_in("y").send(Server.account.my_name()) == "y" and is_accepted(newest)
  })
}

test "an invitation whose sender isn't known ends when any cataloger is disabled or demoted" {
  play_forgetting_inviters(() => {
    (cat, (_, ann_id), (_, cy_id)) = (signed_in("admin"), invited("ann"), invited("cy", :cataloger))
    codes = ["x", "z"].map(name => send_invitation(cat, name, :cataloger))
    start([])
    newest = send_invitation(cat, "z", :cataloger)

    // None of these takes a cataloger away.
    cat.send(Server.people.set_disabled(ann_id, true))
    cat.send(Server.people.set_role(ann_id, :assistant))
    cat.send(Server.people.set_disabled(cy_id, false))
    cat.send(Server.people.set_role(cy_id, :cataloger))
    expect names_listed(cat) == ["Cataloger", "ann", "cy", "x", "z"]

    if each("disabled", "demoted") == "disabled" {
      cat.send(Server.people.set_disabled(cy_id, true))
    } else {
      cat.send(Server.people.set_role(cy_id, :assistant))
    }

    expect names_listed(cat) == ["Cataloger", "ann", "cy", "z"]
    expect not is_accepted(codes[0]) and is_accepted(newest)
  })
}

test "a leaver's invitation is deleted even if it's disabled or has expired, and frees its name" {
  play(() => {
    (cy, cy_id) = invited("cy", :cataloger)
    _ = send_invitation(cy, "x", :cataloger)
    if each("disabled", "expired") == "disabled" {
      cy.send(Server.people.set_disabled(id_of(cy, "x"), true))
    } else {
      wait(24h * 8)
    }

    cat = signed_in("admin")
    cat.send(Server.people.set_disabled(cy_id, true))
    expect names_listed(cat) == ["Cataloger", "cy"]
    expect is_accepted(send_invitation(cat, "x", :cataloger))
  })
}

type Sender = cy | di
type Guest = x | y
type Standing = cataloger | assistant | disabled
type Step = invite(Sender, Guest) | accept(Guest) | put(Sender, Standing)
type Steps = List<Step> where it.size <= 8

// Where a guest stands, as NOTES.md has it. An open invitation is its sender's, and has a code.
type Place = nowhere | open(Sender, Text) | joined

test "a link works just when its last sender has been a cataloger ever since" (steps: Steps) {
  set_time_limit(3m)
  play(() => {
    cat = signed_in("admin")
    ids = Sender.all.map(sender => invited(sender.name, :cataloger).1)
    var standings = [Standing.cataloger, :cataloger], places = [Place.nowhere, :nowhere]
    var codes = List<Text>()

    // Each run begins with something to lose.
    for step in [Step.invite(:cy, :x), :invite(:di, :y)] + steps {
      match step {
        :invite(sender, guest) => {
          if standings[Int(sender)] != :cataloger or places[Int(guest)] == :joined { continue }
          offered = if guest == :x { Role.cataloger } else { Role.assistant }
          code = send_invitation(signed_in(sender.name), guest.name, offered)
          places[Int(guest)] = :open(sender, code)
          codes.push(code)
        }
        :accept(guest) => if places[Int(guest)] is :open(_, code) {
          expect is_accepted(code)
          places[Int(guest)] = :joined
        }
        :put(sender, standing) => {
          id = ids[Int(sender)]
          cat.send(Server.people.set_disabled(id, standing == :disabled))
          role = if standing == :assistant { Role.assistant } else { Role.cataloger }
          cat.send(Server.people.set_role(id, role))
          standings[Int(sender)] = standing
          for edit place in places {
            if place is :open(from, _) and from == sender and standing != :cataloger {
              place = :nowhere
            }
          }
        }
      }

      guests = Guest.all.filter(guest => places[Int(guest)] != :nowhere).map(it => Text(it.name))
      expect names_listed(cat) == ["Cataloger", "cy", "di"] + guests
    }

    for code in codes {
      expect is_accepted(code) == places.any(place => place is :open(_, open) and open == code)
    }
  })
}

test "an invitation that's sent as its sender is disabled or demoted doesn't outlast them" {
  play(() => {
    (cat, (cy, cy_id)) = (signed_in("admin"), invited("cy", :cataloger))
    is_disabling = each(true, false)
    statuses = simulate(only: [], () => tasks.map_index(2, i => {
      if i == 0 {
        return cy.post_call(Server.people.invite("x", "x@example.com", :cataloger)).status()
      }

      if is_disabling {
        return cat.post_call(Server.people.set_disabled(cy_id, true)).status()
      }

      cat.post_call(Server.people.set_role(cy_id, :assistant)).status()
    }))

    expect statuses[1] == 200 and names_listed(cat) == ["Cataloger", "cy"]
  })
}
