// The tests that `State.rules` makes of loans. A loan has the key of its outgoing check.
import server/saved_state { Tx }
import ./check_rules { is_signed, key_before }
import ./roles
import ./state { CheckKey, State }

pub fn keeps_signed_borrowers(before: State, after: State) -> Bool {
  after.loans.all_changes(before.loans, (key, was, now) => {
    not is_signed(before, key) or was?.borrower == now?.borrower
  })
}

pub fn no_return_check_begins_a_loan(before: State, after: State) -> Bool {
  after.loans.all_changes(before.loans, (key, was, _) => {
    was is not none or key.1 == 1 or not after.loans.has(key_before(key))
  })
}

pub fn each_has_its_outgoing_check(before: State, after: State) -> Bool {
  after.loans.all_changes(before.loans, (key, _, now) => now is none or after.checks.has(key))
    and after.checks.all_changes(before.checks, (key, _, now) => {
      now is not none or not after.loans.has(key)
    })
}

pub fn only_a_cataloger_sells(before: State, after: State, tx: Tx) -> Bool {
  roles.is_cataloger(tx.role) or after.loans.all_changes(before.loans, (_, was, now) => {
    now is not some(loan) or loan.is_sold == (was?.is_sold else false)
  })
}

pub fn sells_only_while_out(before: State, after: State) -> Bool {
  after.loans.all_changes(before.loans, (key, was, now) => {
    now?.is_sold != true or was?.is_sold == true or is_out(after, key)
  })
}

pub fn no_check_follows_a_sale(before: State, after: State) -> Bool {
  after.checks.all_changes(before.checks, (key, was, _) => {
    was is not none or key.1 == 1 or after.loans.get(key_before(key))?.is_sold != true
  })
}

pub fn keeps_returned_loans(before: State, after: State) -> Bool {
  after.loans.all_changes(before.loans, (key, _, _) => not is_back(before, key))
}

// The loan's outgoing check is signed, and its return check hasn't begun.
fn is_out(db: State, loan: CheckKey) -> Bool {
  is_signed(db, loan) and not db.checks.has(return_key(loan))
}

fn is_back(db: State, loan: CheckKey) -> Bool {
  is_signed(db, loan) and is_signed(db, return_key(loan))
}

// loans.stet has its own, so that one slip can't change both a call and its rule.
fn return_key(loan: CheckKey) -> CheckKey { (loan.0, loan.1 + 1) }
