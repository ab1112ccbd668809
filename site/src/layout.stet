// What the screens share.
import avatar { Avatar }
import icons { Icon }
import router
import widgets/dialog
import widgets/tooltips
import ../../src/account
import ../../src/books { BookView }
import ./sign_in { SignInAgain }

// Goes around every screen.
pub view Layout(children: view()) {
  <title>"Leaf by Leaf"</title>
  if Server.session_ended { <SignInAgain/> }

  // An invisible screen keeps its typing and its scroll position.
  <div class.signed-out={Server.session_ended}>children()</div>

  // The last title wins, and the screen's may be private.
  if Server.session_ended { <title>"Sign in again"</title> }
}

// Goes around the screens that a visitor may open.
pub view VisitorLayout(children: view()) in Layout { <main class="flow narrow">children()</main> }

// Goes around the screens that need an account.
pub view Shell(children: view()) in Layout {
  live name = await Server.account.my_name()
  live is_cataloger = await Server.account.is_cataloger()
  live section = router.segments().first() else "books"

  task live { await Server.follow_changes() }

  <div class="shell">
    <header>
      <a class="brand" href="/"><Icon name={icons.book_open}/>"Leaf by Leaf"</a>
      <nav>
        <a href="/" aria-current={if @section == "books" { "page" }}>
          <Icon name={icons.library}/>"Register"
        </a>
        <a href="/loans" aria-current={if @section == "loans" { "page" }}>
          <Icon name={icons.package}/>"Loans"
        </a>
        if @is_cataloger {
          <a href="/people" aria-current={if @section == "people" { "page" }}>
            <Icon name={icons.users}/>"People"
          </a>
        }
      </nav>
      <div class="row">
        <a class="row account" href="/account" aria-label="Your account">
          <Avatar name={@name}/><span class="wide-only">{@name}</span>
        </a>
        <button class="ghost" on.click={Server.sign_out("/")}>"Sign out"</button>
      </div>
    </header>
    <main class="flow">children()</main>
    <dialog.ConfirmDialog/>
    <tooltips.Tooltips/>
  </div>
}

// An input and its label. If what's typed is refused, Stet puts the reason after the label, inside
// the div.
pub view Field(label: Str, ...input) {<div><label>{label} <input .../></label></div>}

// The first cell of a table's row, which makes the whole row a link.
pub view BookLink(title: Str, byline: Str, ...a) {
  <div class="two-lines book-link">
    <a class="row-link" ...>{title}</a> " " <small class="muted">{byline}</small>
  </div>
}

pub view BackToBook(book: BookView) {
  <p class="back">
    <a href="/books/{book.id}">{book.details.title}</a> " · {book.details.stock_number}"
  </p>
}

pub view PrintButton() {
  <button class="screen-only wide-only" on.click={Window.print()}>
    <Icon name={icons.printer}/>"Print"
  </button>
}

// A dialog for a form. Once it has been typed in, a click outside leaves it open.
pub view FormDialog(label: Str, on.close, children: view()) {
  var is_typed_in = false

  // The dialog's on.close doesn't tell such a click from Escape, which on.cancel hears.
  <dialog.Dialog
    aria-label={label}
    on.input={@is_typed_in = true}
    on.close={if not @is_typed_in { on.close() }}
    on.cancel={if @is_typed_in { on.close() }}
  >
    children()
  </dialog.Dialog>
}

pub view SaveOrCancel(on.cancel) {
  <footer>
    <button class="primary">"Save"</button>
    <button type="button" on.click={on.cancel()}>"Cancel"</button>
  </footer>
}
