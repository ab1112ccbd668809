// Everyone tries everything, at each stage of a book's life. A server that refused every call would
// keep the rules in `State.rules`, so this also says which calls have to be accepted.
import server/scenarios { TestClient }
import ./books { BookView }
import ./checks { CheckView }
import ./helpers {
  amend_to, begun, discard_check, enter, finish, joined, lend, seen_by, signed_in, take_back,
  terms_for,
}
import ./loans
import ./main { play }

type Stage = unchecked | being_checked | on_the_shelf | leaving | out | sold | returning | back
type Move = begin | send_out | check_in | sign | discard | extend | sell | undo_sale
type Who = checker | colleague | cataloger

// Where a move leaves the book, or none if it's refused. This is written from NOTES.md.
table next_stage(stage: Stage, move: Move, who: Who) -> Stage? {
  :unchecked or :on_the_shelf or :back | :begin     | _                      => :being_checked
  :unchecked or :on_the_shelf or :back | :send_out  | _                      => :leaving
  :being_checked                       | :sign      | :checker               => :on_the_shelf
  :being_checked or :leaving           | :discard   | :checker or :cataloger => :unchecked
  :leaving                             | :sign      | :checker               => :out
  :leaving or :out or :returning       | :extend    | _                      => stage
  :out                                 | :check_in  | _                      => :returning
  :out or :sold                        | :sell      | :cataloger             => :sold
  :out or :sold                        | :undo_sale | :cataloger             => :out
  :returning                           | :sign      | :checker               => :back
  :returning                           | :discard   | :checker or :cataloger => :out
  _                                    | _          | _                      => none
}

table moves_to(stage: Stage) -> List<Move> {
  :unchecked     => []
  :being_checked => [:begin]
  :on_the_shelf  => [:begin, :sign]
  :leaving       => [:send_out]
  :out           => [:send_out, :sign]
  :sold          => [:send_out, :sign, :sell]
  :returning     => [:send_out, :sign, :check_in]
  :back          => [:send_out, :sign, :check_in, :sign]
}

fn stage_of(book: BookView) -> Stage {
  last = book.last_check else return :unchecked
  match (book.loan?.stage, last.occasion, last.sign_off) {
    (none, :shelf, none) => :being_checked
    (none, :shelf, some(_)) => :on_the_shelf
    (some(:leaving), :outgoing(_), none) => :leaving
    (some(:out), :outgoing(_), some(_)) => :out
    (some(:sold), :outgoing(_), some(_)) => :sold
    (some(:returning), :returning(_), none) => :returning
    (none, :returning(_), some(_)) => :back
    else => panic("the book's loan and its last check disagree")
  }
}

fn make(person: TestClient, move: Move, book_id: Text) {
  loan = (book_id, 1)
  last_check = (book_id, person.send(Server.books.one(book_id)).last_check?.number else 0)
  match move {
    :begin => _ = begun(person, book_id)
    :send_out => _ = lend(person, book_id)
    :check_in => _ = take_back(person, loan)
    :sign => finish(person, last_check)
    :discard => discard_check(person, last_check)
    :extend => amend_to(person, loan, terms_for("York"), terms_for("York", "2027-04-01"))
    :sell => person.send(Server.loans.set_sold(loan, true))
    :undo_sale => person.send(Server.loans.set_sold(loan, false))
  }
}

fn all_about(person: TestClient, book_id: Text) -> (BookView, List<CheckView>) {
  book = person.send(Server.books.one(book_id))
  (book, List.filled_by(book.last_check?.number else 0, i => seen_by(person, (book_id, i + 1))))
}

test "each move is accepted just when it should be, and a refused one changes nothing"
    with scenarios {
  set_time_limit(2m)
  play(() => {
    (cat, ann, bo) = (signed_in("admin"), joined("ann"), joined("bo"))
    (stage, who) = (each(Stage.all), each(Who.all))
    person = match who {
      :checker => ann
      :colleague => bo
      :cataloger => cat
    }

    for move in Move.all {
      id = enter(cat, move.name, "A2")
      for earlier in moves_to(stage) {
        make(if earlier == :sell { cat } else { ann }, earlier, id)
      }

      before = all_about(cat, id)
      if next_stage(stage, move, who) is some(next) {
        make(person, move, id)
        expect stage_of(cat.send(Server.books.one(id))) == next
      } else {
        expect make(person, move, id) fails e and e.kind is :invalid | :forbidden | :not_found
        expect all_about(cat, id) == before
      }
    }
  })
}
