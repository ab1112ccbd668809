// Names the marks that the bench showed and couldn't save.
import ../../src/checks { CheckView }
import ./presses

pub view LostMarks(shown: CheckView) {
  live lost = presses.lost_from(shown)

  if not @lost.is_empty() {
    <div class="alert danger lost-marks screen-only" role="alert">
      <div>
        <p>
          <strong>"These marks haven't been saved."</strong>
          if shown.summary.may_mark { " Make each one again, or dismiss it." }
        </p>
        <ul>
          for made in @lost key made.words() {
            <li>
              <span>{made.words()}</span>
              <button
                class="small"
                aria-label="Dismiss {made.words()}"
                on.click={presses.forget(shown.revision.handle, made)}
              >
                "Dismiss"
              </button>
            </li>
          }
        </ul>
      </div>
    </div>
  }
}
