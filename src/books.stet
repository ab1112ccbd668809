// One book, as its screens show it. Its history has no limit, so an answer only has the findings of
// the checks that its screen shows.
import server/backend { Now, ServerZone, User }
import ../share/collation { Collation }
import ../share/comparison { Outcome }
import ../share/condition { Findings }
import ../share/corrections { LastCorrected }
import ../share/inspection { Remarks }
import ./access
import ./checks { CheckSummary, CheckView }
import ./loans { LoanView }
import ./state { CheckKey, Details, State }

pub data BookView {
  id: Text,
  details: Details,
  gatherings: Collation,
  corrections: Int,  // Stands for the captions in `gatherings`.
  last_corrected: LastCorrected,
  last_check: CheckSummary?,
  loan: LoanView?,
}

export query one(user: User, now: Now, zone: ServerZone, db: State, id: Text) -> BookView {
  book = access.book(db, user, id)
  count = access.check_count(db, user, id)
  BookView {
    id,
    details: book.details,
    gatherings: book.gatherings,
    corrections: book.corrections,
    last_corrected: book.last_corrected,
    last_check: if count > 0 { checks.summary(db, user, (id, count)) } else { none },
    loan: loans.current(db, user, id, zone.to_local(now).date),
  }
}

// `outcome` sums up what changed since the check before it, if there is one.
pub data PastCheck { summary: CheckSummary, remarks: Remarks, outcome: Outcome? }

// `checks` are in the order that they were made, and `condition` is what the last signed one found.
pub data Past { checks: List<PastCheck>, condition: Findings? }

export query past(user: User, db: State, id: Text) -> Past {
  listed = List.filled_by(access.check_count(db, user, id), i => past_check(db, user, (id, i + 1)))
  last_signed = listed.last_where(it => it.summary.sign_off is not none)?.summary.number
  condition = last_signed.map(it => access.check(db, user, (id, it), :read).inspection.findings)
  Past { checks: listed, condition }
}

fn past_check(db: State, user: User, key: CheckKey) -> PastCheck {
  saved = access.check(db, user, key, :read)
  PastCheck {
    summary: checks.summary(db, user, key),
    remarks: saved.inspection.remarks,
    outcome: checks.since_previous(db, user, key, saved).map(changes => Outcome.of(changes)),
  }
}

// `chosen` has the earlier check first, and is none unless both numbers are of signed checks.
pub data Comparing { signed: List<CheckSummary>, chosen: (CheckView, CheckView)? }

export query compare(user: User, db: State, id: Text, from: Int, to: Int) -> Comparing {
  count = access.check_count(db, user, id)
  listed = List.filled_by(count, i => checks.summary(db, user, (id, i + 1)))
  signed = listed.filter(it => it.sign_off is not none)
  [before, after] = signed.filter(it => it.number == from or it.number == to)
    else return Comparing { signed, chosen: none }

  chosen = (checks.shown(db, user, (id, before.number)), checks.shown(db, user, (id, after.number)))
  Comparing { signed, chosen }
}
