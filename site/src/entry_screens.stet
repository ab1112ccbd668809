// The cataloger's forms, which enter a book and correct one.
import calls
import editing { Draft }
import router
import widgets/dialog
import ../../share/collation { Collation }
import ../../share/formula
import ../../share/plates
import ../../src/account
import ../../src/books
import ../../src/catalog { Entry }
import ./folds { BookFolds, Legend }
import ./layout { Field, Shell }
import ./wording

view NewBookScreen() at "/books/new" in Shell {
  live is_cataloger = await Server.account.is_cataloger()
  var draft = Draft<Entry>.blank()

  <title>"Enter a book · Leaf by Leaf"</title>
  <h1>"Enter a book"</h1>
  if @is_cataloger {
    <form
      edits={edit @draft}
      key={1}
      on.submit={
        id = await Server.catalog.add(form)
        form.reset()
        router.push("/books/{id}")
      }
    >
      <EntryFields entry={edit @draft}/>
      <footer>
        <button class="primary">"Add to the register"</button>
        <button type="button" on.click={router.push("/")}>"Cancel"</button>
      </footer>
    </form>
  } else {
    <p class="alert">"Only a cataloger can enter a book."</p>
  }
}

view EditBookScreen(id: Text) at "/books/{id}/edit" in Shell {
  live saved = await Server.catalog.entry(id)
  live book = await Server.books.one(id)
  live is_checked = @book.last_check is not none
  live decision = calls.deciding_on(@saved)
  var draft = Draft.of(@saved)
  var taken_back: Text? = none

  // Someone may begin a check while this form is open, which takes back an edit to the gatherings.
  // The plates stay as they're typed, since there may be corrected captions among them.
  task lock_gatherings {
    run while @is_checked

    // The draft first has to take in any change that someone else has saved.
    await next_draw()
    typed = Text(@draft.formula.text())
    if not is_same_formula(typed, @saved.formula) { @taken_back = typed }
    @draft.formula.set(@saved.formula)
  }

  action remove() {
    skip if running

    question = "Remove “{@saved.details.title}” from the register?"
    if await dialog.confirm(question, accept: "Remove", is_destructive: true) {
      await Server.catalog.remove(id, @decision.seen)
      router.push("/")
    }
  }

  <title>"Edit {@saved.details.title} · Leaf by Leaf"</title>
  <h1>"Edit the entry"</h1>
  <form
    edits={edit @draft}
    key={id}
    on.submit={
      await Server.catalog.update(id, form)
      router.push("/books/{id}")
    }
  >
    <EntryFields entry={edit @draft} is_checked={@is_checked} taken_back={@taken_back}/>
    <footer>
      <button class="primary">"Save"</button>
      <button type="button" on.click={router.push("/books/{id}")}>"Cancel"</button>
      if not @is_checked {
        <button type="button" class="ghost danger end" on.click={remove()}>
          "Remove this book"
        </button>
      }
    </footer>
  </form>
}

fn is_same_formula(typed: Str, written: Str) -> Bool {
  typed == written or ((formula.write(formula.parse(typed)) == written) catch _ { false })
}

// `taken_back` is a change to the formula that was in its field when a check began.
view EntryFields(edit entry: Draft<Entry>, is_checked: Bool = false, taken_back: Text? = none) {
  <div class="columns">
    <div class="stack">
      <Field label="Title" value={edit @entry.details.title} required/>
      <Field label="Author" value={edit @entry.details.author}/>
      <Field
        label="Imprint"
        value={edit @entry.details.imprint}
        placeholder="Place: printer, year"
      />
      <Field label="Stock number" value={edit @entry.details.stock_number} required/>
      <div>
        <label>
          "Description"
          <textarea
            value={edit @entry.details.description}
            placeholder="Binding, provenance"
          ></textarea>
        </label>
      </div>
    </div>
    <div class="stack wide">
      <Field
        label="Gatherings"
        class="formula"
        value={edit @entry.formula}
        required
        autocomplete="off"
        readonly={is_checked}
        autocapitalize="off"
        spellcheck="false"
      />
      if taken_back is some(typed) { <TakenBack typed={typed} is_checked={is_checked}/> }
      if not is_checked { <FormulaHelp/> }
      <div>
        <label>
          "Plates"
          <textarea value={edit @entry.plates} autocapitalize="off" spellcheck="false"></textarea>
        </label>
      </div>
      if is_checked {
        <small class="muted">
          "This book has been checked, so its gatherings are fixed. Under Plates, only the captions can be corrected: a plate can't be added, removed or moved."
        </small>
      } else {
        <PlatesHelp/>
      }
      <Preview typed={@entry.formula.text()} typed_plates={@entry.plates.text()}/>
    </div>
  </div>
}

view TakenBack(typed: Str, is_checked: Bool) {
  <p class="alert warning" role="alert">
    if is_checked {
      "A check of this book has begun, so your change to the gatherings can't be saved."
    } else {
      "The check has been discarded, so you can make your change to the gatherings again."
    }
    " You had typed “{typed}”."
  </p>
}

view FormulaHelp() {
  <small class="muted">
    "Give each signature and its number of leaves, as in " <code>"π2 *4 A-2C8 2D4"</code>
    ". A range follows the printers' alphabet, which skips J, U and W, and goes on to 2A, Aa or AA."
    " A single leaf is " <code>"π1"</code> "."
  </small>
  <small class="muted">
    "Changes to leaves go in brackets, as in " <code>"A-R8 (-A1, ±D3, F4+2)"</code>
    ". There A1 was cut out before issue and left a stub, D3 is a cancel, and two inserts follow F4. For ± you can type +-."
  </small>
}

view PlatesHelp() {
  <small class="muted">
    "Give one to a line, as in " <code>"before π1: Portrait"</code> ", "
    <code>"after C4: Map of Kent"</code> " or " <code>"at end: Table of tides"</code>
    ". They're numbered in the book's order."
  </small>
}

// If only the plates are wrong, the gatherings can still be drawn.
data Reading { gatherings: Collation?, mistake: Text = "" }

fn reading_of(typed: Str, typed_plates: Str) -> Reading {
  folded = formula.parse(typed) catch mistake {
    return Reading { gatherings: none, mistake: mistake.message }
  }

  gatherings = plates.bind(typed_plates, folded) catch mistake {
    return Reading { gatherings: folded, mistake: mistake.message }
  }

  Reading { gatherings }
}

// Draws the book as it's typed, since its gatherings can't be corrected once it's been checked.
view Preview(typed: Str, typed_plates: Str) {
  live reading = reading_of(typed, typed_plates)

  <div class="card stack preview">
    if not @reading.mistake.is_empty() {
      <p class="muted">
        if typed.is_blank() { "The folds will be drawn here." } else { "{@reading.mistake}" }
      </p>
    }
    if @reading.gatherings is some(gatherings) {
      <p class="formula">{wording.make_up(gatherings)}</p>
      <BookFolds gatherings={gatherings}/>
      <Legend has_flaws={false}/>
    }
  </div>
}
