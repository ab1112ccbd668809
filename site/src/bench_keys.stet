// The bench's keys, for a checker who has one hand on the book.
import widgets/shortcuts { Command }
import ../../share/condition { Flaw }

pub type Move = step(Int) | toggle(Flaw) | note | finish

pub const commands: List<Command<Move>> = [
  Command { id: :step(1), label: "Next leaf", keys: "down" },
  Command { id: :step(-1), label: "Previous leaf", keys: "up" },
  Command { id: :toggle(:missing), label: "Mark it missing", keys: "m" },
  Command { id: :toggle(:loose), label: "Mark it loose", keys: "l" },
  Command { id: :toggle(:stained), label: "Mark it stained", keys: "s" },
  Command { id: :note, label: "Write a note", keys: "n" },
  Command { id: :finish, label: "Finish the gathering", keys: "e" },
]
