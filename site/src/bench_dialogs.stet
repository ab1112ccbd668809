// The bench's dialogs: a note on a leaf, remarks on the whole book, and signing.
import calls
import editing { Draft }
import icons { Icon }
import widgets/dialog
import ../../share/collation { Leaf }
import ../../share/condition { Note }
import ../../share/inspection { Remarks }
import ../../src/access { Handle }
import ../../src/books { BookView }
import ../../src/checks { CheckView, Revision }
import ./changes { ChangesTable }
import ./findings { FindingsTable }
import ./layout { Field, FormDialog, SaveOrCancel }
import ./lost_marks { LostMarks }
import ./review_captions { CaptionsToReview }
import ./wording

pub type OpenDialog = note(Leaf) | remarks | signing

pub view BenchDialog(
  which: OpenDialog,
  book: BookView,
  draft: CheckView,
  is_saving: Bool,
  on.close,
) {
  live handle = draft.revision.handle
  live saved = draft.inspection

  match which {
    :note(leaf) => <NoteDialog
      handle={@handle}
      leaf={leaf}
      note={@saved.findings.at(leaf).note}
      on.close={on.close()}
    />
    :remarks => <RemarksDialog handle={@handle} remarks={@saved.remarks} on.close={on.close()}/>
    :signing => <SignDialog book={book} draft={draft} is_saving={is_saving} on.close={on.close()}/>
  }
}

view NoteDialog(handle: Handle, leaf: Leaf, note: Note, on.close) {
  var draft = Draft.of(note)

  <FormDialog label="Leaf note" on.close={on.close()}>
    <form
      edits={edit @draft}
      key={leaf.name()}
      on.submit={
        await Server.checks.annotate(handle, leaf, form)
        on.close()
      }
    >
      <Field
        label="What do you see on {leaf.name()}?"
        value={edit @draft}
        autofocus
        autocomplete="off"
      />
      <SaveOrCancel on.cancel={on.close()}/>
    </form>
  </FormDialog>
}

view RemarksDialog(handle: Handle, remarks: Remarks, on.close) {
  var draft = Draft.of(remarks)

  <FormDialog label="Remarks" on.close={on.close()}>
    <form
      edits={edit @draft}
      key={handle.check_id}
      on.submit={
        await Server.checks.remark(handle, form)
        on.close()
      }
    >
      <div>
        <label>
          "Remarks on the binding, plates or anything else"
          <textarea value={edit @draft} autofocus></textarea>
        </label>
      </div>
      <SaveOrCancel on.cancel={on.close()}/>
    </form>
  </FormDialog>
}

// This shows only what the server has saved, since that's what would be signed.
view SignDialog(book: BookView, draft: CheckView, is_saving: Bool, on.close) {
  // The captions come with the book, which may arrive later than the check.
  live decision = calls.deciding_on(Revision { ..draft.revision, corrections: book.corrections })

  <dialog.Dialog class="review" aria-label="Sign this check" on.close={on.close()}>
    <div class="stack">
      <h2 tabindex="-1" autofocus>"Is this what you found?"</h2>
      <p class="muted">{wording.check_title(draft.summary)}</p>
      <LostMarks shown={draft}/>
      <FindingsTable gatherings={book.gatherings} findings={draft.inspection.findings}/>
      if not draft.to_review.is_empty() {
        <h3>"Changed since the last check"</h3>
        <ChangesTable earlier={book.gatherings} later={book.gatherings} listed={draft.to_review}/>
      }
      <CaptionsToReview book={book} draft={draft}/>
      if not draft.inspection.remarks.is_blank() { <p class="prose">{draft.inspection.remarks}</p> }
      <p class="muted">"Once you sign, nobody can change this check, not even you."</p>
      <div class="row">
        <button
          class="primary"
          disabled={is_saving}
          on.click={await Server.checks.sign(@decision.seen)}
        >
          <Icon name={icons.signature}/>"Sign as {draft.summary.checker}"
        </button>
        <button on.click={on.close()}>"Keep checking"</button>
      </div>
    </div>
  </dialog.Dialog>
}
