// Saves the presses that mark leaves and pass gatherings, in order, and waits out an outage. A mark
// is noted on the device until the server has it, so that it can be named if it never gets there.
import calls { CallError }
import json { Json }
import storage
import ../../share/collation { Leaf, Signature }
import ../../share/condition { Findings, Flaw }
import ../../share/inspection { Inspection }
import ../../src/access { Handle }
import ../../src/checks { CheckView }

pub data Mark { leaf: Leaf, flaw: Flaw, is_on: Bool }

Mark is Json

pub fn Mark.words(self) -> Text {
  "{@leaf.name()} {if @is_on { "" } else { "no longer " }}{@flaw.name}"
}

// A missing leaf hides its other marks, so there's no telling whether it has those.
fn Mark.shows_in(self, findings: Findings) -> Bool {
  state = findings.at(@leaf).condition
  state.has(@flaw) == @is_on and (@flaw == :missing or state != :missing)
}

type Work = mark(Mark) | examined(Signature, Bool)
data Press { handle: Handle, work: Work }

// Whether this would mean something else without an earlier mark, which was then on the screen.
fn Work.rests_on(self, earlier: Mark) -> Bool {
  match self {
    :mark(made) => made.leaf == earlier.leaf
    :examined(signature, is_examined) => is_examined and signature == earlier.leaf.signature
  }
}

// This tab's presses, oldest first. The first is being sent.
var waiting = List<Press>()

// The last press of each flaw on each leaf, if no tab has heard that it was saved.
data Noted { handle: Handle, mark: Mark }

Noted is Json

live noted = storage.slot("unconfirmed marks", List<Noted>(), area: :unsent)

pub fn mark(handle: Handle, made: Mark) {
  @noted.change(all => {
    all.retain(it => (it.handle, it.mark.leaf, it.mark.flaw) != (handle, made.leaf, made.flaw))
    all.push(Noted { handle, mark: made })
  })

  @waiting.push(Press { handle, work: :mark(made) })
  save_next()
}

pub fn set_examined(handle: Handle, signature: Signature, is_examined: Bool) {
  @waiting.push(Press { handle, work: :examined(signature, is_examined) })
  save_next()
}

pub fn forget(handle: Handle, made: Mark) {
  @noted.change(all => all.retain(it => it != Noted { handle, mark: made }))
}

pub fn is_saving(handle: Handle) -> Bool { @waiting.any(press => press.handle == handle) }

fn is_waiting(handle: Handle, made: Mark) -> Bool {
  @waiting.has(Press { handle, work: :mark(made) })
}

// The check as it will be once this tab's presses are saved.
pub fn applied_to(draft: CheckView) -> Inspection {
  var ahead = copy draft.inspection, hidden = copy draft.hidden
  for press in @waiting {
    if press.handle != draft.revision.handle { continue }
    match press.work {
      :mark(made) => ahead.findings.mark(edit hidden, made.leaf, made.flaw, made.is_on)
      :examined(signature, is_examined) => ahead.set_examined(signature, is_examined)
    }
  }

  ahead
}

// The marks that this device has shown, which the check lacks and this tab isn't sending.
pub fn lost_from(shown: CheckView) -> List<Mark> {
  handle = shown.revision.handle
  @noted.value
    .filter(it => it.handle == handle)
    .map(it => copy it.mark)
    .filter(it => not is_waiting(handle, it) and not it.shows_in(shown.inspection.findings))
}

action save_next() {
  queue if running

  Press { handle, work } = copy (@waiting.first() else return)
  await send(handle, work) catch error {
    _ = @waiting.remove(0)
    :mark(made) = work else fail error
    @waiting.retain(it => it.handle != handle or not it.work.rests_on(made))
    fail CallError { ..error, message: "{made.words()}: {error.message}" }
  }

  _ = @waiting.remove(0)
  if work is :mark(made) and not is_waiting(handle, made) { forget(handle, made) }
}

const insufficient_storage = 507

// A call gives up after 30 seconds. If it's then :unreachable, it can never be saved, so it's safe
// to make another.
fn send(handle: Handle, work: Work) {
  loop {
    {
      match work {
        :mark(made) => await Server.checks.mark(handle, made.leaf, made.flaw, made.is_on)
        :examined(signature, is_examined) =>
          await Server.checks.set_examined(handle, signature, is_examined)
      }

      return
    } catch error {
      if error.kind != :unreachable or error.status == insufficient_storage { fail error }
    }

    await sleep(1s)
  }
}
