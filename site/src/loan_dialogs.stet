// The forms that say where a book is going, and until when.
import editing { Draft }
import locale
import router
import ../../src/loans { LoanView, Terms }
import ./layout { Field, FormDialog, SaveOrCancel }

pub view SendOutDialog(book_id: Text, on.close) {
  var in_two_weeks = locale.local_date(Clock.now())?.plus_days(14)
  var draft = Draft<Terms>.blank()
    .preset((edit terms) => if @in_two_weeks is some(day) { terms.due.set(day) })

  <FormDialog label="Send this book out" on.close={on.close()}>
    <form
      edits={edit @draft}
      key={book_id}
      on.submit={
        number = await Server.loans.send_out(book_id, form)
        router.push("/books/{book_id}/checks/{number}")
      }
    >
      <h2>"Send this book out"</h2>
      <BorrowerFields terms={edit @draft}/>
      <Field label="Due back" type="date" value={edit @draft.due} required/>
      <footer>
        <button class="primary">"Begin the outgoing check"</button>
        <button type="button" on.click={on.close()}>"Cancel"</button>
      </footer>
    </form>
  </FormDialog>
}

pub view AmendDialog(loan: LoanView, on.close) {
  var draft = Draft.of(loan.terms)

  <FormDialog label="Change this loan" on.close={on.close()}>
    <form
      edits={edit @draft}
      key={loan.check_key.1}
      on.submit={
        await Server.loans.amend(loan.check_key, form)
        on.close()
      }
    >
      <h2>"Change this loan"</h2>
      if loan.stage == :leaving { <BorrowerFields terms={edit @draft}/> }
      <Field label="Due back" type="date" value={edit @draft.due} required/>
      <SaveOrCancel on.cancel={on.close()}/>
    </form>
  </FormDialog>
}

view BorrowerFields(edit terms: Draft<Terms>) {
  live is_fair = @terms.borrower.kind.value() is some(:fair)

  <label>
    "Going to"
    <select value={edit @terms.borrower.kind}>
      <option value="fair">"A fair"</option>
      <option value="customer">"A customer"</option>
    </select>
  </label>
  <Field
    label={if @is_fair { "Which fair?" } else { "Which customer?" }}
    value={edit @terms.borrower.name}
    required
  />
}
