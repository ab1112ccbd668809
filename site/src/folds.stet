// Draws gatherings as they look from the foot of the book, with each sheet folded round the next.
import ../../share/collation { Gathering, Leaf }
import ../../share/condition { Findings }
import ../../share/formula
import ./wording

// Lengths in pixels. `bend` and `length` are from the spine: to where the leaves straighten, and to
// their edges. The others are from the front of the gathering: to its folds, and to its back.
data Shape { bend: Int, length: Int, fold_y: Int, breadth: Int, lines: List<Line> }

data Line { leaf: Leaf, y: Int }

// Lays out a gathering's contents, each `pitch` from the next, plus any `room_after` it.
fn shape_of(
  gathering: Gathering,
  bend: Int,
  length: Int,
  pitch: Int,
  room_after: fn(Leaf) -> Int,
) -> Shape {
  var lines = List<Line>(), breadth = 0
  for leaf in gathering.contents() {
    lines.push(Line { leaf, y: breadth + pitch / 2 })
    breadth += pitch + room_after(leaf)
  }

  // Every fold is in line with the innermost, so that the sheets nest whatever lies between them.
  folded = lines.filter(line => line.leaf.addition is none)
  fold_y = (folded[(gathering.size - 1) / 2].y + folded[gathering.size / 2].y) / 2
  Shape { bend, length, fold_y, breadth, lines }
}

table Kind | label: Str {
  ordinary | "Leaf"
  stub     | "Stub"
  cancel   | "Cancel"
  insert   | "Insert"
  plate    | "Plate"
}

fn kind_of(gathering: Gathering, leaf: Leaf) -> Kind {
  match leaf.addition {
    some(:insert(_)) => :insert
    some(:plate(_, _)) => :plate
    none if gathering.is_stub(leaf) => :stub
    none if gathering.is_cancel(leaf) => :cancel
    none => :ordinary
  }
}

pub view FoldsSection(gatherings: [Gathering], findings: Findings) {
  <section>
    <header>
      <hgroup>
        <h2>"Gatherings"</h2>
        <p class="formula">{wording.make_up(gatherings)}</p>
      </hgroup>
      <Legend/>
    </header>
    <BookFolds gatherings={gatherings} findings={findings}/>
  </section>
}

// Every gathering, in the order that they're sewn.
pub view BookFolds(gatherings: [Gathering], findings: Findings = Findings {}) {
  <div class="book-folds">
    for gathering in gatherings {
      <GatheringTile gathering={gathering} findings={findings}/>
    }
  </div>
}

const tile_pitch = 14
const lines_per_strip = 20

// A small drawing of a gathering, standing on its spine. With additions it could be too wide to
// shrink and still be read, so then it's in strips, which wrap.
pub view GatheringTile(gathering: Gathering, findings: Findings) {
  live shape = shape_of(gathering, min(gathering.size * 7, 28), 58, tile_pitch, _ => 0)
  live strip_size = if gathering.is_plain() { gathering.size } else { lines_per_strip }

  <figure class="tile">
    <div class="strips" role="img" aria-label="Folds of {gathering.signature}">
      for i in 0..@shape.lines.size.ceil_div(@strip_size) {
        <Strip
          gathering={gathering}
          findings={findings}
          shape={@shape}
          left={i * @strip_size * tile_pitch}
          right={min((i + 1) * @strip_size * tile_pitch, @shape.breadth)}
        />
      }
    </div>
    <figcaption>"{gathering.signature}{formula.written_size(gathering.size)}"</figcaption>
  </figure>
}

view Strip(gathering: Gathering, findings: Findings, shape: Shape, left: Int, right: Int) {
  live own = shape.lines.filter(line => left < line.y < right)

  // These leaves are in other strips, but their folds reach into this one.
  live passing = shape.lines.filter(line => {
    line.leaf.addition is none
      and ((line.y < left and left < shape.fold_y) or (line.y > right and right > shape.fold_y))
  })

  <svg viewBox="{left} 0 {right - left} 80" width={right - left}>
    <g transform="translate(0 77) rotate(-90)">
      for line in @passing + @own key line.leaf.name() {
        <LeafLine
          gathering={gathering}
          leaf={line.leaf}
          y={line.y}
          findings={findings}
          shape={shape}
          is_passing={not (left < line.y < right)}
        />
      }
    </g>
    for line in @own key line.leaf.name() {
      is_plate = line.leaf.is_plate()
      <text class.upright={is_plate} x={line.y} y={if is_plate { 12 } else { 10 }}>
        {short_name(line.leaf)}
      </text>
    }
  </svg>
}

fn short_name(leaf: Leaf) -> Text {
  match leaf.addition {
    none => "{leaf.number}"
    some(:insert(count)) => "+{count}"
    some(:plate(_, number)) => "P{number}"
  }
}

pub const row_height = 48

// A row on the bench is taller by this much, which is enough for its gloss on a phone.
pub fn gloss_height(gathering: Gathering, leaf: Leaf) -> Int {
  16 * wording.gloss(gathering, leaf).char_count().ceil_div(25)
}

// A large drawing of a gathering, lying on its side, with a row's height for each leaf.
pub view GatheringSide(gathering: Gathering, findings: Findings) {
  live shape = shape_of(
    gathering,
    min(gathering.size * 14, 96),
    154,
    row_height,
    leaf => gloss_height(gathering, leaf),
  )
  live height = @shape.breadth

  <svg
    viewBox="-4 0 164 {@height}"
    width="100%"
    height={@height}
    preserveAspectRatio="none"
    role="img"
    aria-label="Folds of {gathering.signature}"
  >
    for line in @shape.lines key line.leaf.name() {
      <LeafLine
        gathering={gathering}
        leaf={line.leaf}
        y={line.y}
        findings={findings}
        shape={@shape}
      />
    }
  </svg>
}

view LeafLine(
  gathering: Gathering,
  leaf: Leaf,
  y: Int,
  findings: Findings,
  shape: Shape,
  is_passing: Bool = false,
) {
  live state = findings.at(leaf).condition
  live kind = kind_of(gathering, leaf)

  <g
    class="leaf {@kind.name}"
    class.missing={@state.has(:missing)}
    class.loose={@state.has(:loose)}
    class.stained={@state.has(:stained)}
    class.endangered={@kind != :stub and findings.is_endangered(gathering, leaf)}
    data-leaf={if not is_passing { leaf.name() }}
    data-tip={tip(gathering, leaf, findings)}
  >
    <path class="fold" d={fold_path(gathering, leaf, shape, y)}/>
    <Blade kind={@kind} from={shape.bend} to={shape.length} y={y}/>
  </g>
}

// With the spine at the left, a leaf curves out from the fold, where it meets its partner.
fn fold_path(gathering: Gathering, leaf: Leaf, shape: Shape, y: Int) -> Text {
  if leaf.addition is not none { return "" }
  partner = gathering.partner(leaf) else return "M0 {y} H{shape.bend}"
  fold_y = shape.fold_y
  depth = shape.bend * (leaf.number - partner.number).abs() / (gathering.size - 1)
  sweep = if y < fold_y { 1 } else { 0 }
  "M{shape.bend - depth} {fold_y} A{depth} {(y - fold_y).abs()} 0 0 {sweep} {shape.bend} {y}"
}

fn tip(gathering: Gathering, leaf: Leaf, findings: Findings) -> Text {
  if gathering.is_stub(leaf) {
    return "{leaf.name()} was cut out before the book was issued."
  }

  gloss = wording.gloss(gathering, leaf)
  name = if gloss.is_empty() { leaf.name() } else { "{leaf.name()}, {gloss}," }
  risk = if findings.is_endangered(gathering, leaf) { " but endangered" } else { "" }
  state = "{name} is {findings.at(leaf).condition.label}{risk}."
  partner = gathering.partner(leaf) else {
    support = gathering.support(leaf) else return "{state} It has no partner."
    return "{state} It lies beside {support.name()}."
  }

  stub = if gathering.is_stub(partner) { "the stub of " } else { "" }
  "{state} Its partner is {stub}{partner.name()}."
}

// The flat part of a leaf. Its blot and its flag are hidden unless the leaf's class calls for them.
view Blade(kind: Kind, from: Int, to: Int, y: Int) {
  <path class="blade" d={outline(kind, from, to, y)}/>
  <ellipse class="blot" cx={(from + to) / 2 - 2} cy={y} rx="7" ry="4.5"/>
  <path class="flag" d="M{to - 7} {y} l5 -5 l5 5 l-5 5 z"/>
}

// Each kind has its own shape, since color shows condition, and a printout may have none.
fn outline(kind: Kind, from: Int, to: Int, y: Int) -> Text {
  joint = from + (to - from) / 5
  match kind {
    :ordinary => "M{from} {y} H{to}"
    :stub => "M{from} {y} H{joint} m0 -3 v6"
    :insert => "M{joint} {y - 4} Q{from} {y - 4} {from} {y - 2} Q{from} {y} {joint} {y} H{to}"
    :plate => "M{from} {y - 3} H{to - 6} v6 H{from} z"
    :cancel => "M{from} {y} H{to} M{from + 1} {y - 4} v8 M{joint} {y - 4} v8"
  }
}

table Sample | label: Str {
  missing    | "Missing"
  loose      | "Loose"
  stained    | "Stained"
  endangered | "Endangered"
}

pub view Legend(has_flaws: Bool = true) {
  <ul class="legend" aria-label="Key to the drawings">
    for sample in Sample.all if has_flaws {
      <Key class={sample.name} kind={:ordinary} label={sample.label}/>
    }
    for kind in Kind.all if kind != :ordinary {
      <Key class={kind.name} kind={kind} label={kind.label}/>
    }
  </ul>
}

view Key(class: Literal, kind: Kind, label: Str) {
  <li>
    <svg viewBox="0 0 46 12" width="46" aria-hidden="true">
      // A stub is short, so it's moved up to its label.
      <g class="sample {class}" transform={if kind == :stub { "translate(22 0)" }}>
        if kind is not :insert | :plate { <path class="fold" d="M2 6 H14"/> }
        <Blade kind={kind} from={14} to={42} y={6}/>
      </g>
    </svg>
    {label}
  </li>
}
