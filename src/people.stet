// What catalogers do to other people's accounts, including each other's. Nobody can demote or
// disable themselves, so a cataloger is always left.
//
// Nothing here sets a password or an address, since whoever can do that can sign in as anyone, and
// read what's private to them. People choose their own passwords, by a link that's mailed to them.
import calls { Edit }
import server/backend { After, Staff, Tx }
import server/members
import server/password_reset
import ./account
import ./account { UserName }
import ./account_mail
import ./roles
import ./roles { Role }
import ./state { database, State }

// If the role went to whoever joined first, a stranger could take over a new server. If no
// cataloger can sign in, a new ADMIN_EMAIL adds another, who can then disable the old ones.
pub fn add_first_cataloger() {
  members.add_admin_from_env_with(
    "ADMIN_EMAIL",
    "ADMIN_PASSWORD",
    database,
    Role.cataloger.rank(),
    (draft, first) => { draft.state.names.insert(first.id, free_name(draft.state)) },
  )
}

// Nobody is there to choose another name, so this can't be refused.
fn free_name(db: State) -> UserName {
  claim not account.is_taken(db, result)

  var name: UserName = "Cataloger", number = 1
  while account.is_taken(db, name) {
    number += 1
    name = "Cataloger {number}"
  }

  name
}

pub data Person {
  key id: Text,
  name: Text,
  email: Text,
  role: Role,
  is_invited: Bool,
  is_disabled: Bool,
  may_change: Bool,
}

export query list(staff: Staff) -> List<Person> {
  database.members().list().items.map(member => Person {
    id: member.id,
    name: account.name_of(database.state(), member.id),
    email: member.name,
    role: roles.with_rank(member.role),
    is_invited: member.invited,
    is_disabled: member.disabled,
    may_change: member.id != staff.id,
  })
}

// Adds a member, and mails them a link. Until they've used it, inviting them again sends a new one.
// Checking the mail settings needs a port, which a transaction can't use. So this returns `After`,
// and Invitation's `save` is the transaction.
export mutation invite(_: Staff, name: UserName, email: Text, role: Role) -> After<Invitation, ()> {
  account_mail.check_can_send()
  After(Invitation { name, email, role })
}

data Invitation { name: UserName, email: Text, role: Role }

Invitation is backend.Change {
  fn save(self, staff: Staff, edit db: State, edit tx: Tx) {
    member = password_reset.invite(edit tx, @email, members.as_staff(staff), database)
    members.set_role(edit tx, member.id, @role.rank(), members.as_staff(staff), database)
    account.give_name(edit db, member.id, @name)
    db.inviters.put(member.id, staff.id)
  }
}

// An assistant who could rename themselves could sign in a colleague's name. Checks that are
// already signed keep the name that they were signed in, and are shown with the new one too.
export mutation rename(_: Staff, edit db: State, id: Text, name: Edit<UserName>) -> UserName {
  new_name = name.over(db.names.get(id) else fail calls.not_found())
  account.give_name(edit db, id, new_name)
  new_name
}

// Removes someone who hasn't accepted, which ends their link and frees their address.
export mutation withdraw(staff: Staff, edit db: State, edit tx: Tx, id: Text) {
  end_invitation(staff, edit db, edit tx, id)
}

fn end_invitation(staff: Staff, edit db: State, edit tx: Tx, id: Text) {
  members.withdraw_invitation(edit tx, id, members.as_staff(staff), database)
  db.names.remove(id)
  db.inviters.remove(id)
}

// Otherwise a leaver could come back by one that they'd sent to another address of theirs. One
// whose sender isn't known may be theirs too.
fn end_invitations_from(staff: Staff, edit db: State, edit tx: Tx, leaver_id: Str) {
  everyone = tx.members.list().items
  for member in everyone {
    // Names are only removed, so no account is given one that another has.
    invariant every id: Text {
      db.names.row(id) is none or db.names.row(id) == (old db).names.row(id)
    }

    sender_id = db.inviters.get(member.id)
    if member.invited and (sender_id is none or sender_id == leaver_id) {
      end_invitation(staff, edit db, edit tx, member.id)
    }
  }
}

fn is_cataloger(tx: Tx, id: Str) -> Bool {
  tx.members.get(id) is some(member) and roles.is_cataloger(member.role)
}

export mutation set_role(staff: Staff, edit db: State, edit tx: Tx, id: Text, role: Role) {
  is_demoted = is_cataloger(tx, id) and role != :cataloger
  members.set_role(edit tx, id, role.rank(), members.as_staff(staff), database)
  if is_demoted { end_invitations_from(staff, edit db, edit tx, id) }
}

// For someone who has left. They're signed out and can't sign in, and their rows stay.
export mutation set_disabled(
  staff: Staff,
  edit db: State,
  edit tx: Tx,
  id: Text,
  is_disabled: Bool,
) {
  if is_disabled {
    members.disable(edit tx, id, members.as_staff(staff), database)
    if is_cataloger(tx, id) { end_invitations_from(staff, edit db, edit tx, id) }
  } else {
    members.enable(edit tx, id, members.as_staff(staff), database)
  }
}
