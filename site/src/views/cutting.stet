// A diagram of each sheet, with its cuts in the order to make them.
import ../rules/geometry { Point }
import ../rules/instructions { instructions_for }
import ../rules/length { Units }
import ../rules/plan { Plan }
import ../rules/sheet { Cut, Placed, Sheet }
import ./drawing { Area, Caption, Tag, fitting_font, paint }

pub view Cutting(plan: Plan) {
  units = plan.job.units

  <p class="muted">
    "The grain runs from left to right. Cut in the numbered order, measure afresh each time, and "
    "keep the blade on the far side of your line, where {units.measure(plan.job.stock().kerf)} is left for it. "
    <span class="screen-only">"Choose a step to see which board it cuts."</span>
  </p>
  <div class="sheets">
    for index, sheet in plan.sheets key index {
      <SheetCard sheet={sheet} number={index + 1} units={units}/>
    }
  </div>
}

view SheetCard(sheet: Sheet, number: Int, units: Units) {
  var chosen: Int? = none

  task forget_choice {
    restart on sheet.cuts

    @chosen = none
  }

  percent_used =
    100 * sheet.placed.sum(placed => placed.rect.area()) / (sheet.stock.length * sheet.stock.width)

  <article class="card stack" id="sheet-{number}">
    <header class="row">
      <h3>"Sheet {number}"</h3><span class="end muted">"{percent_used}% used"</span>
    </header>
    <Diagram sheet={sheet} units={units} chosen={@chosen}/>
    if sheet.cuts.is_empty() { <p>"Use this sheet whole."</p> }
    <ol>
      for index, step in instructions_for(sheet, units) key index {
        <li>
          <button
            class="plain"
            aria-pressed={@chosen == index}
            on.click={@chosen = if @chosen == index { none } else { index }}
          >
            <span class="step-number">{index + 1}</span>
            <span class="step"><strong>{step.cut}</strong>" "<small>"of {step.board}"</small></span>
            for piece in step.frees key piece.label {
              <Tag label={piece.label} opening_id={piece.opening_id}/>
            }
          </button>
        </li>
      }
    </ol>
  </article>
}

view Diagram(sheet: Sheet, units: Units, chosen: Int?) {
  stock = sheet.stock
  labels = sheet.placed.map(placed => placed.piece.label).join(", ")

  // Among small pieces, the cuts' numbers shrink so as not to hide the labels.
  smallest =
    sheet.placed.map(placed => max(placed.rect.width, placed.rect.height)).min() else return
  radius = min(stock.length / 46, smallest / 7)

  <svg
    class="drawing"
    viewBox="0 0 {stock.length} {stock.width}"
    role="img"
    aria-label="Cutting diagram for {labels}"
  >
    for placed in sheet.placed key placed.piece.label {
      <PlacedPiece placed={placed} units={units} largest_font={stock.length / 16}/>
    }
    if chosen is some(index) and sheet.cuts.get(index) is some(cut) {
      <Area class="chosen-board" of={cut.board}/>
    }
    for index, cut in sheet.cuts key index {
      <CutLine cut={cut} number={index + 1} kerf={stock.kerf} radius={radius}/>
    }
  </svg>
}

// Its size is given as it lies on the sheet, so that it agrees with the cuts.
view PlacedPiece(placed: Placed, units: Units, largest_font: Int) {
  (label, rect) = (placed.piece.label, placed.rect)
  size = units.dimensions(rect.width, rect.height)
  font = fitting_font(label, rect, largest_font)

  <g class="piece {paint(placed.piece.opening_id)}" data-label={label}>
    <Area class="plywood" of={rect}/>
    <Caption class="painted" words={label} within={rect} size={font} drop={-font / 4}/>
    <Caption
      class="size"
      words={size}
      within={rect}
      size={fitting_font(size, rect, font * 3 / 5)}
      drop={font * 3 / 4}
    />
  </g>
}

view CutLine(cut: Cut, number: Int, kerf: Int, radius: Int) {
  kept = cut.kept()
  (x, y) = (kept.right() + kerf / 2, kept.bottom() + kerf / 2)
  (start, end, badge) = match cut.stroke {
    :rip =>
      (Point { x: kept.x, y }, Point { x: kept.right(), y }, Point { x: kept.x + 2 * radius, y })
    :crosscut =>
      (Point { x, y: kept.y }, Point { x, y: kept.bottom() }, Point { x, y: kept.y + 2 * radius })
  }

  <g class="cut" data-number={number}>
    <line x1={start.x} y1={start.y} x2={end.x} y2={end.y}/>
    <circle cx={badge.x} cy={badge.y} r={radius}/>
    <text x={badge.x} y={badge.y} font-size={radius * 5 / 4}>{number}</text>
  </g>
}
