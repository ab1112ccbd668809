// What becomes of a cataloger's invitations when they're disabled or demoted.
import server/scenarios { TestClient, anonymous, checkpoint, wait }
import ./account { mailed_code, signed_in }
import ./main { play }
import ./people { invited }
import ./reset
import ./roles { Role }

with scenarios

// Returns the code in their link.
fn send_invitation(sender: TestClient, name: Str, role: Role = :cataloger) -> Text {
  since = checkpoint()
  sender.send(Server.people.invite(name, "{name}@example.com", role))
  mailed_code(name, since)
}

fn is_accepted(code: Str) -> Bool {
  anonymous().send(Server.reset.set_password(code, "a-password")) catch e {
    expect e.kind is :invalid
    return false
  }

  true
}

fn names_listed(cataloger: TestClient) -> List<Text> {
  cataloger.send(Server.people.list()).map(person => person.name).sorted()
}

test "a leaver's invitations end for good, unless they were accepted or sent again by another" {
  play(() => {
    (cat, (cy, cy_id)) = (signed_in("admin"), invited("cy", :cataloger))
    codes = ["x", "y", "z"].map(name => send_invitation(cy, name))
    expect is_accepted(codes[1])
    newest = send_invitation(cat, "z")
    if each("disabled", "demoted") == "disabled" {
      for is_disabled in [true, false] { cat.send(Server.people.set_disabled(cy_id, is_disabled)) }
    } else {
      for role in [Role.assistant, :cataloger] { cat.send(Server.people.set_role(cy_id, role)) }
    }

    expect not is_accepted(codes[0])
    expect names_listed(cat) == ["Cataloger", "cy", "y", "z"]
    wait(11m)
    since = checkpoint()
    anonymous().send(Server.reset.send_link("x@example.com"))
    wait(1m)
    expect since.outgoing_calls("MAIL").is_empty()
    expect signed_in("y").send(Server.account.my_name()) == "y" and is_accepted(newest)
  })
}
