// What a check found, in figures and leaf by leaf.
import fields
import extra/data_table { column }
import ../../share/collation { Gathering, Leaf }
import ../../share/condition { Condition, Finding, Findings, Flaw }
import ./wording

pub view Totals(gatherings: [Gathering], findings: Findings) {
  <dl class="stats totals">
    for flaw in Flaw.all {
      <Total
        class="flaw-{flaw.name}"
        label={flaw.label}
        leaves={findings.with_flaw(gatherings, flaw)}
      />
    }
    <Total class="flaw-endangered" label="Endangered" leaves={findings.endangered(gatherings)}/>
  </dl>
}

view Total(label: Str, leaves: [Leaf], ...div) {
  <div ...>
    <dt>{label}</dt>
    <dd class.flawed={not leaves.is_empty()}>"{leaves.size}"</dd>
    <dd>{wording.some_leaves(leaves)}</dd>
  </div>
}

pub view ConditionBadges(state: Condition) {
  <span class="badges">
    if state is :sound { <span class="muted">"Sound"</span> }
    for flaw in Flaw.all if state.has(flaw) {
      <span class="badge flawed flaw-{flaw.name}">{flaw.label}</span> " "
    }
  </span>
}

// A record that's printed or signed mustn't leave any leaf for a second page.
pub const whole_table = data_table.Query {
  page_size: collation.max_gatherings * collation.max_leaves * (1 + collation.max_inserts)
    + collation.max_plates,
}

// The first cell of a leaf's row in a table.
pub view LeafCell(name: Str, gloss: Str) {
  {name}
  if not gloss.is_empty() { " " <small class="gloss muted">{gloss}</small> }
}

data LeafRow {
  leaf: Text,
  gloss: Text,
  state: Condition,
  is_endangered: Bool,
  partner: Text,
  note: Text,
}

LeafRow is fields.Fields

fn notable_leaves(gatherings: [Gathering], findings: Findings) -> List<LeafRow> {
  var rows = List<LeafRow>()
  for gathering in gatherings {
    for leaf in gathering.leaves() {
      finding = findings.at(leaf)
      is_endangered = findings.is_endangered(gathering, leaf)
      if finding == Finding {} and not is_endangered { continue }
      rows.push(LeafRow {
        leaf: leaf.name(),
        gloss: wording.gloss(gathering, leaf),
        state: finding.condition,
        is_endangered,
        partner: partner_cell(gathering, findings, leaf),
        note: finding.note,
      })
    }
  }

  rows
}

fn partner_cell(gathering: Gathering, findings: Findings, leaf: Leaf) -> Text {
  support = gathering.support(leaf) else {
    partner = gathering.partner(leaf) else return "None"
    return "{partner.name()}, a stub"
  }

  beside = if leaf.addition is none { "" } else { "Beside " }
  "{beside}{support.name()}, {findings.at(support).condition.label}"
}

// Lists each leaf that has a flaw or a note, or is endangered.
pub view FindingsTable(gatherings: [Gathering], findings: Findings) {
  live rows = notable_leaves(gatherings, findings)
  live columns = [
    column("leaf", "Leaf", sortable: false, cell_class: "leaf-name"),
    column("state", "Condition", sortable: false),
    column("partner", "Partner", sortable: false),
    column("note", "Note", sortable: false, cell_class: "wrap"),
  ]
  live table = data_table.table(@rows, row => row.leaf, @columns, whole_table)

  if @rows.is_empty() {
    <p class="status success">"Every leaf is present and sound."</p>
  } else {
    <data_table.Table table={@table} label="Findings" class="findings">
      view cell(row, field) {
        if field == "leaf" {
          <LeafCell name={row.leaf} gloss={row.gloss}/>
        } else if field == "state" {
          <ConditionBadges state={row.state}/>
          if row.is_endangered {
            " " <span class="badge flawed flaw-endangered">"Endangered"</span>
          }
        } else {
          "{@table.cell_text(row, field)}"
        }
      }
    </data_table.Table>
  }
}
