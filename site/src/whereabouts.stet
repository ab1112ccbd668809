// Says where a book is, and offers what can be done with it next.
import router
import ../../src/books { BookView }
import ../../src/checks { CheckView }

pub view Whereabouts(book: BookView) {
  <div class="card row whereabouts">
    if book.checks.last() is some(last) and last.sign_off is none {
      <UnderWay book={book} begun={last}/>
    } else {
      <OnShelf book={book}/>
    }
  </div>
}

// This isn't in a view, since the one whose button was pressed is gone once the check has begun.
action begin_check(book_id: Text) {
  skip if running

  number = await Server.checks.begin(book_id)
  router.push("/books/{book_id}/checks/{number}")
}

view Summary(heading: Str, detail: Str) {
  <p><strong>{heading}</strong><span class="muted">{detail}</span></p>
}

view OnShelf(book: BookView) {
  <Summary
    heading="On the shelf"
    detail={
      if book.checks.is_empty() {
        "Nobody has checked it yet. The first check fixes its gatherings."
      } else {
        "It's checked again before it leaves the shop."
      }
    }
  />
  <button on.click={begin_check(book.id)}>"Check on the shelf"</button>
}

view UnderWay(book: BookView, begun: CheckView) {
  <Summary
    heading={if begun.may_mark { "You're checking it" } else { "{begun.checker} is checking it" }}
    detail="{begun.inspection.examined.size} of {book.gatherings.size} gatherings examined"
  />
  <a class="button" class.primary={begun.may_mark} href="/books/{book.id}/checks/{begun.number}">
    if begun.may_mark { "Continue the check" } else { "See how far it's got" }
  </a>
}
