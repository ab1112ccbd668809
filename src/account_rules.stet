// The tests that `State.rules` makes of names and invitations.
import unicode
import server/members
import server/saved_state { Tx }
import ./roles
import ./state { State }

// A new account's first name may be saved as that account's own doing.
pub fn only_a_cataloger_renames(before: State, after: State, tx: Tx) -> Bool {
  is_first_name =
    after.names.all_changes(before.names, (id, was, _) => { was is none and id == tx.user_id })

  is_first_name or roles.is_cataloger(tx.role)
}

pub fn new_names_are_free(before: State, after: State) -> Bool {
  after.names.all_new_values(
    before.names,
    name => unicode.name_key(name),
    name => after.names.count_by(it => it.name, name) <= 1,
  )
}

pub fn inviters_are_catalogers(after: State, tx: Tx) -> Bool {
  after.inviters.all().values().all(id => is_active_cataloger(tx.members.get(id)))
}

pub fn is_active_cataloger(found: members.Member?) -> Bool {
  found is some(member) and roles.is_cataloger(member.role) and not member.disabled
}
