// A few books to try the register with. Their collations and their histories are made up.
import ../share/collation { Leaf, LeafNumber, Signature }
import ../share/condition { Condition, Finding, Note }
import ../share/formula
import ../share/inspection { Inspection, Remarks }
import ./state { Book, Borrower, Details }

pub data Sample { book: Book, trip: Trip? = none }

// The durations are how long ago the book left, and how long ago it was due.
pub data Trip {
  borrower: Borrower,
  left: Duration,
  due: Duration,
  outgoing: Inspection,
  returned: Inspection? = none,
}

type Mark = (Signature, LeafNumber, Condition, Note)

fn found(marks: [Mark], remarks: Remarks = "") -> Inspection {
  var made = Inspection { remarks }
  for (signature, number, marked, note) in marks {
    made.findings.set(Leaf { signature, number }, Finding { condition: marked, note })
  }

  made
}

const old_flaws: List<Mark> = [
  ("A", 1, :missing, "Blank"),
  ("F", 3, :stained, "Offset from a pressed plant"),
]

const new_flaws: List<Mark> = [
  ("A", 8, :loose, "Came away at the fold"),
  ("K", 2, :missing, "Cleanly cut"),
]

pub const damaged_at_a_fair = Sample {
  book: Book {
    details: Details {
      stock_number: "S-101",
      title: "The English Physitian Enlarged",
      author: "Nicholas Culpeper",
      imprint: "London: Peter Cole, 1653",
      description: "Octavo. Contemporary sheep, rebacked. Early receipts in ink on the endpapers.",
    },
    gatherings: formula.parse("π2 A-R8 S4"),
  },
  trip: Trip {
    borrower: Borrower { kind: :fair, name: "York Book Fair" },
    left: 24h * 30,
    due: 24h * 24,
    outgoing: found(old_flaws, "Sewing a little slack at the front."),
    returned: found(old_flaws + new_flaws, "Shown on the open table."),
  },
}

pub const overdue = Sample {
  book: Book {
    details: Details {
      stock_number: "S-102",
      title: "The Temple",
      author: "George Herbert",
      imprint: "Cambridge: Buck and Daniel, 1634",
      description: "Duodecimo. Nineteenth-century brown morocco, edges gilt.",
    },
    gatherings: formula.parse("¶4 A-H12 I2"),
  },
  trip: Trip {
    borrower: Borrower { kind: :customer, name: "Dr. Imogen Finch" },
    left: 24h * 17,
    due: 24h * 3,
    outgoing: found([("C", 4, :loose, "")]),
  },
}

pub const unchecked = Sample {
  book: Book {
    details: Details {
      stock_number: "S-103",
      title: "Sidereus Nuncius",
      author: "Galileo Galilei",
      imprint: "Venice: Tommaso Baglioni, 1610",
    },
    gatherings: formula.parse("A-C4 D6 E-G4"),
  },
}
