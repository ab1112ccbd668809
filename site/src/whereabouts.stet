// Says where a book is, and offers what can be done with it next.
import icons { Icon }
import router
import ../../src/books { BookView }
import ../../src/checks { CheckSummary }
import ../../src/loans { LoanView }
import ./loan_dialogs { AmendDialog, SendOutDialog }
import ./wording

pub view Whereabouts(book: BookView, is_cataloger: Bool) {
  var is_sending = false

  action begin_check(returning: LoanView?) {
    skip if running

    number = match returning {
      some(loan) => await Server.loans.check_in(loan.check_key)
      none => await Server.checks.begin(book.id)
    }

    router.push("/books/{book.id}/checks/{number}")
  }

  <div class="card row whereabouts">
    if book.last_check is some(last) and last.sign_off is none {
      <UnderWay book={book} begun={last}/>
    } else if book.loan is some(loan) and loan.stage == :sold {
      <Sold loan={loan} may_undo={is_cataloger}/>
    } else if book.loan is some(loan) {
      <Out loan={loan} may_sell={is_cataloger} on.check_in={begin_check(loan)}/>
    } else {
      <OnShelf
        is_checked={book.last_check is not none}
        on.begin={begin_check(none)}
        on.send={@is_sending = true}
      />
    }
  </div>
  if @is_sending {
    <SendOutDialog book_id={book.id} on.close={@is_sending = false}/>
  }
}

view Summary(heading: Str, children: view()) {
  <p><strong>{heading}</strong><span class="muted">children()</span></p>
}

view OnShelf(is_checked: Bool, on.begin, on.send) {
  <Summary heading="On the shelf">
    if is_checked {
      "It will be checked again before it leaves the shop."
    } else {
      "Nobody has checked it yet. The first check fixes its gatherings and plates."
    }
  </Summary>
  <button on.click={on.begin()}>"Check on the shelf"</button>
  <button class="primary" on.click={on.send()}><Icon name={icons.package}/>"Send out"</button>
}

view UnderWay(book: BookView, begun: CheckSummary) {
  <Summary
    heading={if begun.may_mark { "You're checking it" } else { "{begun.checker} is checking it" }}
  >
    "{wording.occasion(begun.occasion)} · {begun.gatherings_examined} of {book.gatherings.size} gatherings examined"
  </Summary>
  if book.loan is some(loan) and loan.stage == :leaving {
    <AmendButton loan={loan} label="Change the loan"/>
  }
  <a class="button" class.primary={begun.may_mark} href="/books/{book.id}/checks/{begun.number}">
    if begun.may_mark { "Continue the check" } else { "See how far it's got" }
  </a>
}

view Out(loan: LoanView, may_sell: Bool, on.check_in) {
  <Summary heading="Out {wording.place(loan.terms.borrower)}">
    <span class.danger={loan.days_overdue > 0}>{wording.due(loan)}</span>
  </Summary>
  <AmendButton loan={loan} label="Change the date"/>
  if may_sell {
    <button class="ghost" on.click={await Server.loans.set_sold(loan.check_key, true)}>
      "Record a sale"
    </button>
  }
  <button class="primary" on.click={on.check_in()}>
    <Icon name={icons.package_open}/>"Check it back in"
  </button>
}

// The form is drawn with its button, so that it can't outlast the loan that it was opened on.
view AmendButton(loan: LoanView, label: Str) {
  var is_open = false

  <button class="ghost" on.click={@is_open = true}>{label}</button>
  if @is_open { <AmendDialog loan={loan} on.close={@is_open = false}/> }
}

view Sold(loan: LoanView, may_undo: Bool) {
  <Summary heading="Sold">"It was sold while it was {wording.place(loan.terms.borrower)}."</Summary>
  if may_undo {
    <button on.click={await Server.loans.set_sold(loan.check_key, false)}>"Undo the sale"</button>
  }
}
