// The changes between two checks, listed and drawn.
import fields
import icons { Icon }
import extra/data_table { column }
import ../../share/collation { Gathering, Leaf }
import ../../share/comparison { Change, Outcome, Verdict }
import ../../share/condition { Finding, Findings }
import ../../src/checks { CheckSummary }
import ./findings { ConditionBadges, LeafCell, whole_table }
import ./folds { GatheringTile, Legend }
import ./wording

// Sums up how a check differs from the one before it, and leads to their comparison.
pub view ChangesLink(shown: CheckSummary, outcome: Outcome) {
  <a
    class="badge {wording.tone(outcome)}"
    href="/books/{shown.book_id}/compare?from={shown.number - 1}&to={shown.number}"
  >
    {wording.outcome(outcome)}<Icon name={icons.arrow_right}/>
  </a>
}

data ChangeRow { leaf: Text, gloss: Text, before: Finding, after: Finding, verdict: Verdict }

ChangeRow is fields.Fields

// `earlier` and `later` are the book's gatherings, with the captions to give for each check.
pub view ChangesTable(earlier: [Gathering], later: [Gathering], listed: [Change]) {
  live then = Map.of(earlier, it => (copy it.signature, copy it))
  live now = Map.of(later, it => (copy it.signature, copy it))
  live rows = listed.map(change => ChangeRow {
    leaf: change.leaf.name(),
    gloss: both_glosses(@then[change.leaf.signature], @now[change.leaf.signature], change.leaf),
    before: change.before,
    after: change.after,
    verdict: change.verdict(),
  })

  live columns = [
    column("leaf", "Leaf", sortable: false, cell_class: "leaf-name"),
    column("before.condition", "Before", sortable: false, cell_class: "wrap"),
    column("after.condition", "After", sortable: false, cell_class: "wrap"),
    column("verdict", "Change", sortable: false),
  ]
  live table = data_table.table(@rows, row => row.leaf, @columns, whole_table)

  <data_table.Table table={@table} label="Changes" class="changes">
    view cell(row, field) {
      match field {
        "leaf" => <LeafCell name={row.leaf} gloss={row.gloss}/>
        "before.condition" => <FindingCell finding={row.before}/>
        "after.condition" => <FindingCell finding={row.after}/>
        else => <span
          class="status"
          class.danger={row.verdict == :worse}
          class.success={row.verdict == :better}
        >
          {row.verdict.label}
        </span>
      }
    }
  </data_table.Table>
}

fn both_glosses(earlier: Gathering, later: Gathering, leaf: Leaf) -> Text {
  (was, now) = (wording.gloss(earlier, leaf), wording.gloss(later, leaf))
  if was == now { now } else { "{now} (was “{was}”)" }
}

view FindingCell(finding: Finding) {
  <ConditionBadges state={finding.condition}/>
  if not finding.note.is_empty() { " " <i>{finding.note}</i> }
}

// Draws each gathering that has a change in it, as it was and as it is.
pub view ChangedFolds(earlier: [Gathering], later: [Gathering], before: Findings, after: Findings) {
  <section>
    <header><h2>"The folds, before and after"</h2><Legend/></header>
    <div class="row">
      for i, gathering in later if not comparison.changes([gathering], before, after).is_empty() {
        <div class="card row">
          <div class="before"><GatheringTile gathering={earlier[i]} findings={before}/></div>
          <Icon name={icons.arrow_right}/>
          <div class="after"><GatheringTile gathering={gathering} findings={after}/></div>
        </div>
      }
    </div>
  </section>
}
