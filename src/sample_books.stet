// A few books to try the register with. Their collations are made up.
import ../share/formula
import ./state { Book, Details }

pub const culpeper = Book {
  details: Details {
    stock_number: "S-101",
    title: "The English Physitian Enlarged",
    author: "Nicholas Culpeper",
    imprint: "London: Peter Cole, 1653",
    description: "Octavo. Contemporary sheep, rebacked. Early receipts in ink on the endpapers.",
  },
  gatherings: formula.parse("π2 A-R8 S4"),
}

pub const herbert = Book {
  details: Details {
    stock_number: "S-102",
    title: "The Temple",
    author: "George Herbert",
    imprint: "Cambridge: Buck and Daniel, 1634",
    description: "Duodecimo. Nineteenth-century brown morocco, edges gilt.",
  },
  gatherings: formula.parse("¶4 A-H12 I2"),
}

pub const galileo = Book {
  details: Details {
    stock_number: "S-103",
    title: "Sidereus Nuncius",
    author: "Galileo Galilei",
    imprint: "Venice: Tommaso Baglioni, 1610",
  },
  gatherings: formula.parse("A-C4 D6 E-G4"),
}
