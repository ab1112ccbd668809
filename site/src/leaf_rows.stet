// The leaves of one gathering, each in line with its place in the drawing, with buttons to mark it.
import icons { Icon }
import ../../share/collation { Gathering, Leaf }
import ../../share/condition { Findings, Flaw }
import ../../src/access { Handle }
import ./folds { GatheringSide }
import ./presses { Mark }
import ./wording

pub view LeafRows(
  handle: Handle,
  gathering: Gathering,
  findings: Findings,
  edit cursor: Leaf,
  on.note: Leaf,
) {
  <div class="leaf-rows">
    <GatheringSide gathering={gathering} findings={findings}/>
    <ol>
      for leaf in gathering.contents() key leaf.name() {
        if gathering.is_stub(leaf) {
          <li class="stub muted" style.height="{folds.row_height}px">
            <p>
              <span class="leaf-name">{leaf.name()}</span>
              <small>"stub, cut out before issue"</small>
            </p>
          </li>
          continue
        }

        <li
          id={row_id(leaf)}
          tabindex="-1"
          style.padding-bottom="{folds.gloss_height(gathering, leaf)}px"
          style.height="{folds.row_height + folds.gloss_height(gathering, leaf)}px"
          class.current={leaf == @cursor}
          on.focusin={@cursor = leaf}
        >
          <LeafLabel gathering={gathering} leaf={leaf} findings={findings}/>
          (state, note) = (findings.at(leaf).condition, findings.at(leaf).note)
          <span class="note muted wide-only">{note}</span>
          <button
            class="ghost icon"
            class.has-note={not note.is_empty()}
            aria-label="Note on {leaf.name()}"
            on.click={on.note(leaf)}
          >
            <Icon name={icons.message_square_text}/>
          </button>
          for flaw in Flaw.all {
            <button
              class="mark flaw-{flaw.name}"
              aria-label="{leaf.name()} {flaw.name}"
              aria-pressed={state.has(flaw)}
              on.click={presses.mark(handle, Mark { leaf, flaw, is_on: not state.has(flaw) })}
            >
              {flaw.label}
            </button>
          }
          gloss = wording.gloss(gathering, leaf)
          if not gloss.is_empty() { <span class="gloss muted">{gloss}</span> }
        </li>
      }
    </ol>
  </div>
}

pub fn row_id(leaf: Leaf) -> HtmlName {
  (number, layer, index) = leaf.rank()
  "leaf-{number}-{layer}-{index}"
}

view LeafLabel(gathering: Gathering, leaf: Leaf, findings: Findings) {
  <p>
    <span class="leaf-name">{leaf.name()}</span>
    if findings.is_endangered(gathering, leaf) and gathering.support(leaf) is some(support) {
      <small class="flawed flaw-endangered">
        "Endangered" <span class="wide-only">" by {support.name()}"</span>
      </small>
    } else {
      <small class="muted">{wording.fastening(gathering, leaf)}</small>
    }
  </p>
}
