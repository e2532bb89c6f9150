// Each panel as it hangs on the wall, with where to drill it and what stands behind it.
import ../rules/clearance { anchor_clearance }
import ../rules/fasteners { Part }
import ../rules/geometry { Rect }
import ../rules/labels { letters, part_letter }
import ../rules/length { Units }
import ../rules/panel { Panel }
import ../rules/plan { Plan }
import ../rules/supports { Support }
import ../rules/timber { screw_clearance }
import ./drawing { Area, Caption, Letter, fitting_font, paint }

pub view Drilling(plan: Plan) {
  <p class="muted">
    "Panels are drawn from outside. Hook your tape on an edge and mark every figure in one pass."
  </p>
  <p class="clearances">
    "Measured to their centers, the marks keep {clearance_rule(plan.job.units)}. Your builder may want more."
  </p>
  <div class="legend row">
    <span class="anchor">"Wall anchor"</span>
    <span class="screw">"Screw into timber"</span>
    <span class="support">"Timber behind"</span>
    <span class="hole">"The opening"</span>
  </div>
  for panel in plan.panels key panel.opening.id {
    <PanelCard panel={panel} units={plan.job.units}/>
  }
}

pub fn clearance_rule(units: Units) -> Text {
  "each anchor at least {units.measure(anchor_clearance(units))} from the opening, and "
    + "each screw at least {units.measure(screw_clearance(units))} from the edges and ends of its timber"
}

view PanelCard(panel: Panel, units: Units) {
  opening = panel.opening

  <article class="card" id="panel-{opening.id}">
    <header class="row">
      <Letter opening_id={opening.id}/>
      <h3>{opening.title()}</h3>
      <span class="muted measured">
        "{units.dimensions(panel.hole.width, panel.hole.height)} {opening.kind.name}"
      </span>
      <span class="end badge primary">"Make {opening.quantity}"</span>
    </header>
    <Elevation panel={panel} units={units}/>
    <div class="stack">
      if panel.seaming != :equal { <SeamNote panel={panel} units={units}/> }
      for index, part in panel.parts key index {
        <Holes
          panel={panel}
          part={part}
          letter={part_letter(index, panel.parts.size)}
          units={units}
        />
      }
      if not panel.supports.is_empty() {
        <div>
          <h4>"In the opening, flush with the wall"</h4>
          <ul>
            for index, support in panel.supports key index {
              <li>{describe(support, panel.hole, units)}</li>
            }
          </ul>
        </div>
      }
    </div>
  </article>
}

// Seams run right across a panel, so its largest part is its widest both ways.
view SeamNote(panel: Panel, units: Units) {
  count = panel.parts.size
  largest = panel.parts.max_by(part => part.rect.area()) else return
  letter = part_letter(panel.parts.find(largest) else return, count)
  seams = if count == 2 { "Seam" } else { "Seams" }

  <p class="seam-note">
    <span class="badge warning">"{seams} {panel.seaming.name}"</span>
    " Show your builder the {if count == 2 { "wider" } else { "widest" }} part, {letter}, "
    "which is {units.dimensions(largest.rect.width, largest.rect.height)}."
  </p>
}

view Holes(panel: Panel, part: Part, letter: Str, units: Units) {
  size = units.dimensions(part.rect.width, part.rect.height)
  (anchors, screws) = (panel.count_on(part, :anchor), panel.count_on(part, :screw))

  <div>
    <h4>
      if not letter.is_empty() { "Part {letter}: " }
      "{size}, {anchors.with_noun("anchor", "anchors")}"
      if screws > 0 { " and {screws.with_noun("screw", "screws")}" }
    </h4>
    <dl>
      <dt>"Top and bottom rows, from the left edge"</dt>
      for marks in part.holes_across { <dd>{units.figure(marks)}</dd> }
      <dt>"Both sides, from the top edge"</dt>
      for marks in part.holes_down { <dd>{units.figure(marks)}</dd> }
    </dl>
  </div>
}

fn describe(support: Support, hole: Rect, units: Units) -> Text {
  rect = support.rect
  length = units.measure(support.length)
  from_left = units.measure(rect.x + rect.width / 2 - hole.x)
  from_top = units.measure(rect.y + rect.height / 2 - hole.y)
  words = match support.role {
    :post => "Your post, at least {units.measure(rect.width)} wide, centered {from_left} from the left side."
    :upright => "An upright 2×4, {length} long, centered {from_left} from the left side."
    :rail => "A level 2×4, {length} long, centered {from_top} from the top."
    :sill => "A 2×4 along the floor, {length} long."
  }

  if not support.is_too_short(units) { return words }

  "{words} That's too short for brackets, so ask your builder how to fix it."
}

view Elevation(panel: Panel, units: Units) {
  // The drawing is square, so that its words and dots are the same size for every panel.
  side = max(panel.width, panel.height) * 6 / 5
  font = side / 20
  left = (panel.width - side) / 2 - font
  top = (panel.height - side) / 2 - font

  <svg
    class="drawing {paint(panel.opening.id)}"
    viewBox="{left} {top} {side} {side}"
    role="img"
    aria-label="Fasteners on panel {letters(panel.opening.id)}"
  >
    for index, part in panel.parts key index { <Area class="plywood" of={part.rect}/> }
    for index, support in panel.supports key index { <Area class="support" of={support.rect}/> }
    <Area class="hole" of={panel.hole}/>
    for index, part in panel.parts key index {
      label = if panel.parts.size == 1 {
        letters(panel.opening.id)
      } else {
        part_letter(index, panel.parts.size)
      }
      <Caption
        class="painted"
        words={label}
        within={part.rect}
        size={fitting_font(label, part.rect, 2 * font)}
      />
      for at, point in part.fasteners key at {
        <circle
          class={panel.fastener_at(point).name}
          cx={point.x}
          cy={point.y}
          r={F64(side) / 100.0}
        />
      }
    }
    <text class="dimension" x={panel.width / 2} y={-font} font-size={font}>
      {units.measure(panel.width)}
    </text>
    <text
      class="dimension"
      transform="rotate(-90)"
      x={-panel.height / 2}
      y={-font}
      font-size={font}
    >
      {units.measure(panel.height)}
    </text>
  </svg>
}
