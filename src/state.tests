// These tests break each rule in `State.rules` on purpose. The mutations never do, so nothing else
// would notice if a rule were weakened or removed.

fn book(size: collation.LeafCount = 4, title: Title = "Herbal") -> Book {
  Book {
    details: Details { stock_number: title, title },
    gatherings: [collation.Gathering { signature: "A", size }],
  }
}

fn shop() -> State {
  var current = State {}
  current.books.insert("herbal", book())
  current
}

// Returns the rule that this edit would break. Cat is a cataloger, and anyone else an assistant.
fn broken_by(user_id: Str, before: State, make_edit: fn(edit State)) -> Text? {
  role = if user_id == "cat" { Role.cataloger } else { Role.assistant }
  var after = copy before, tx = saved_state.fake_tx(user_id, Moment.epoch(), role.rank())
  make_edit(edit after)
  saved_state.run_rules(before, after, edit tx)
  tx.broken_rule.map(rule => "{rule.text()}")
}

test "only a cataloger can set someone else's name" {
  expect broken_by(each("ann", "cat"), shop(), db => db.names.put("ann", "Ann")) is none
  expect broken_by("bo", shop(), db => db.names.put("ann", "Ann"))
    == "only a cataloger can set someone else's name"
}

test "only a cataloger can enter, edit or remove a book" {
  rule = "only a cataloger can enter, edit or remove a book"
  expect broken_by("cat", shop(), db => db.books.put("herbal", book(8))) is none
  expect broken_by("ann", shop(), db => db.books.put("herbal", book(8))) == rule
  expect broken_by("ann", shop(), db => db.books.put("atlas", book(title: "Atlas"))) == rule
  expect broken_by("ann", shop(), db => db.books.remove("herbal")) == rule
}
