// The house with its shutters up. They're all to one scale, so a mistyped size stands out.
import ../rules/fasteners { Part }
import ../rules/labels { piece_label }
import ../rules/length { Units, inch }
import ../rules/panel { Panel }
import ./drawing { Area, Caption, fitting_font, paint }

const most_copies_drawn = 6

// The wall is wide enough for one story of shutters, within these limits, and then gains another.
const narrowest_wall_inches = 440
const widest_wall_inches = 800
const inches_between = 16

pub view House(panels: [Panel], units: Units) {
  wall_inches = panels
    .sum(panel => copies_drawn(panel) * (panel.width * units.mark / inch + inches_between))
    .clamp(narrowest_wall_inches, widest_wall_inches)
  wall_width = wall_inches * inch / units.mark

  <figure class="scene" aria-label="The house with its shutters up">
    <div class="roof"></div>
    <div class="wall">
      for panel in panels key panel.opening.id {
        for number in 1..=copies_drawn(panel) {
          <Shutter panel={panel} number={number} wall_width={wall_width}/>
        }
        left_out = panel.opening.quantity - copies_drawn(panel)
        if left_out > 0 { <span class="more">"+{left_out} more"</span> }
      }
    </div>
  </figure>
}

fn copies_drawn(panel: Panel) -> Int { min(panel.opening.quantity, most_copies_drawn) }

view Shutter(panel: Panel, number: Int, wall_width: Int) {
  opening = panel.opening

  <svg
    class="drawing {paint(opening.id)}"
    class.door={opening.kind == :door}
    style.width="{100.0 * F64(panel.width) / F64(wall_width)}%"
    viewBox="0 0 {panel.width} {panel.height}"
    role="img"
    aria-label="{piece_label(opening.id, number, 0, 1)}, {opening.title()}"
  >
    for index, part in panel.parts key index {
      label = piece_label(opening.id, number, index, panel.parts.size)
      <Area class="plywood" of={part.rect}/>
      <path class="heads" d={dots(part)} stroke-width={wall_width / 260}/>
      <Caption
        class="painted"
        words={label}
        within={part.rect}
        size={fitting_font(label, part.rect, wall_width / 40)}
      />
    }
  </svg>
}

// A line of no length is drawn as a dot, so one path can hold them all.
fn dots(part: Part) -> Text {
  part.fasteners.map(point => "M{point.x} {point.y}h0").join("")
}
