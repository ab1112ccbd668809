// Where a checker goes through a book, a gathering at a time. Each mark is saved as it's made.
import icons { Icon }
import widgets/shortcuts
import widgets/tabs
import ../../share/collation { Gathering, Leaf }
import ../../share/inspection { Inspection }
import ../../src/books { BookView }
import ../../src/checks { CheckView }
import ./bench_dialogs { BenchDialog, OpenDialog }
import ./bench_keys { Move, commands }
import ./findings { Totals }
import ./leaf_rows { LeafRows }
import ./presses { Mark }

pub view Bench(book: BookView, draft: CheckView) {
  live handle = draft.revision.handle

  // A press shows at once, and goes back by itself if it can't be saved.
  live work = presses.applied_to(draft)

  var open: OpenDialog? = none

  // A copy of the gathering would miss a corrected caption. The signature is only lost if the check
  // was discarded and the formula altered, since the book and the check arrive separately.
  var signature = draft.inspection.unexamined(book.gatherings).first()?.signature
    else book.gatherings[0].signature
  live current =
    book.gatherings.first_where(it => it.signature == @signature) else book.gatherings[0]
  live is_examined = @work.examined.has(@current.signature)

  // The leaf that the keys mark.
  var cursor = @current.leaves()[0]
  var listener = shortcuts.Listener()

  fn turn_to(gathering: Gathering) {
    @signature = gathering.signature
    @cursor = gathering.leaves()[0]
    Window.scroll_into_view("current-gathering")
  }

  // Goes on to the next gathering that's left, or else back to one that was skipped.
  fn finish_gathering() {
    position = book.gatherings.find(@current) else 0
    others = book.gatherings[position + 1..] + book.gatherings[..position]
    presses.set_examined(@handle, @current.signature, true)
    if @work.unexamined(others).first() is some(next) { turn_to(next) }
  }

  fn run(move: Move, is_held_down: Bool) {
    leaf = @cursor
    match move {
      :step(distance) => {
        leaves = @current.leaves()
        position = leaves.find(leaf) else panic("the cursor has left its gathering")
        @cursor = leaves[(position + distance).clamp(0, leaves.size - 1)]
        Window.focus(leaf_rows.row_id(@cursor))
      }
      _ if is_held_down => {}
      :toggle(flaw) => {
        is_on = not @work.findings.at(leaf).condition.has(flaw)
        presses.mark(@handle, Mark { leaf, flaw, is_on })
      }
      :note => @open = :note(leaf)
      :finish => finish_gathering()
    }
  }

  <div
    class="bench"
    on.keydown={if @listener.press(event, commands) is some(move) { run(move, event.repeat) }}
  >
    <tabs.Tabs
      id="gatherings"
      class="gathering-tabs"
      aria-label="Gatherings"
      items={book.gatherings}
      selected={@current}
      on.select={turn_to(value)}
    >
      view label(gathering) {
        <TabLabel
          id={if gathering == @current { "current-gathering" }}
          gathering={gathering}
          work={@work}
        />
      }
    </tabs.Tabs>
    <tabs.Panel id="gatherings" class="card stack">
      <div class="row">
        <h2>"Gathering {@current.signature}"</h2>
        if @is_examined {
          <span class="badge success">"Examined"</span>
          <button
            class="ghost end"
            on.click={presses.set_examined(@handle, @current.signature, false)}
          >
            "Look again later"
          </button>
        } else {
          // The key keeps a double click from passing the next gathering too.
          <button key={@current.signature} class="primary end" on.click={finish_gathering()}>
            <Icon name={icons.check}/>"Mark as examined"
          </button>
        }
      </div>
      <LeafRows
        handle={@handle}
        gathering={@current}
        findings={@work.findings}
        cursor={edit @cursor}
        on.note={@open = :note(value)}
      />
    </tabs.Panel>
    <Progress
      book={book}
      work={@work}
      is_first={draft.summary.number == 1}
      on.open={@open = value}
    />
    if @open is some(which) {
      <BenchDialog
        which={which}
        book={book}
        draft={draft}
        is_saving={presses.is_saving(@handle)}
        on.close={@open = none}
      />
    }
  </div>
}

view Progress(book: BookView, work: Inspection, is_first: Bool, on.open: OpenDialog) {
  live is_complete = work.unexamined(book.gatherings).is_empty()

  <aside class="stack">
    <label>
      "{work.examined.size} of {book.gatherings.size} gatherings examined"
      <progress value={work.examined.size} max={book.gatherings.size}></progress>
    </label>
    <button class.primary={@is_complete} disabled={not @is_complete} on.click={on.open(:signing)}>
      "Review and sign"
    </button>
    <Totals gatherings={book.gatherings} findings={work.findings}/>
    if not is_first {
      <small class="muted">
        "The marks from the last check are already in place. Change any that are no longer right."
      </small>
    }
    if not work.remarks.is_blank() { <p class="prose">{work.remarks}</p> }
    <button on.click={on.open(:remarks)}>
      if work.remarks.is_blank() { "Add remarks" } else { "Edit remarks" }
    </button>
    <details class="wide-only">
      <summary>"Keys"</summary><shortcuts.Sheet commands={commands}/>
    </details>
  </aside>
}

view TabLabel(gathering: Gathering, work: Inspection, ...span) {
  live has_flaws = gathering.leaves().any(leaf => work.findings.at(leaf).condition != :sound)
  live is_examined = work.examined.has(gathering.signature)

  <span class.examined={@is_examined} class.has-flaws={@has_flaws} ...>{gathering.signature}</span>
  if @is_examined {
    <Icon name={icons.check}/><span class="sr-only">" examined"</span>
  }
}
