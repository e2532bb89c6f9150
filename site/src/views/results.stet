// All that's worked out from the job, or else why there's no plan.
import ../rules/job { Job, Measure, Seams }
import ../rules/labels { letters }
import ../rules/piece_list { piece_grams, sheet_grams }
import ../rules/pieces { most_pieces }
import ../rules/plan { Plan, Problem }
import ../rules/plywood { weight_text }
import ../rules/shopping { fastener_count }
import ../state { Outcome }
import ./details { Details }
import ./drilling { clearance_rule }
import ./house { House }
import ./refusals { Warning }
import ./settings { overlap_advice }

pub view Results(outcome: Outcome) {
  <section class="overview stack" aria-label="Overview">
    <Warning/>
    match outcome {
      :stuck(problem) => <p class="alert warning" role="alert">{explain(problem, state.current)}</p>
      :planned(plan) => {
        <House panels={plan.panels} units={plan.job.units}/>
        if plan.panels.is_empty() {
          <p class="empty">"Add a window or a door, and its shutter will appear on this wall."</p>
        } else {
          <Totals plan={plan}/>
          <button class="jump screen-only" on.click={Window.scroll_to("plan")}>
            "Jump to the diagrams and shopping list"
          </button>
        }
      }
    }
  </section>
  if outcome is :planned(plan) and not plan.panels.is_empty() {
    <Details plan={plan}/>
  }
}

fn explain(problem: Problem, job: Job) -> Text {
  match problem {
    :lacks_overlap => "The anchors would be too near the opening to hold. {overlap_advice(job)}"
    :no_placing(panel) => {
      spacing = job.units.measure(Measure.spacing.marks(job.spacing, job.units))
      "Opening {letters(panel.opening.id)} ({panel.opening.title()}) can't be fastened. "
        + "A seam runs too near its edge for a row of holes, at most {spacing} apart, to keep "
        + "{clearance_rule(job.units)}. Another overlap, sheet size or grain can move the seam."
    }
    :too_many_pieces(count) => "That makes {count.with_commas()} pieces, and one plan can have {most_pieces}. Plan part of the building at a time."
  }
}

view Totals(plan: Plan) {
  units = plan.job.units
  heaviest = plan.pieces.max_by(piece => piece_grams(piece, plan.job)) else return
  load = sheet_grams(plan.job) * plan.sheets.size
  openings = plan.job.openings.sum(opening => Int(opening.quantity))
  (anchors, screws) = (fastener_count(plan, :anchor), fastener_count(plan, :screw))

  <dl class="stats">
    <Total
      label="Sheets to buy"
      figure="{plan.sheets.size}"
      note="{weight_text(load, units)} to haul home"
      aside={saving_of(plan)}
    />
    <Total
      label="Pieces to cut"
      figure="{plan.pieces.size}"
      note="for {openings.with_noun("opening", "openings")}"
    />
    <Total
      label="Fasteners"
      figure={(anchors + screws).with_commas()}
      note="{anchors.with_commas()} into the wall"
    />
    <Total
      label="Heaviest piece"
      figure={weight_text(piece_grams(heaviest, plan.job), units)}
      note="{heaviest.label}, {units.dimensions(heaviest.width, heaviest.height)}"
    />
  </dl>
}

fn saving_of(plan: Plan) -> Text? {
  if plan.sheets_saved == 0 { return none }

  verb = if plan.job.seams == :saving { "saves" } else { "would save" }
  "{Seams.saving.label} {verb} {plan.sheets_saved}"
}

view Total(label: Str, figure: Str, note: Str, aside: Text? = none) {
  <div>
    <dt>{label}</dt>
    <dd>{figure}</dd>
    <dd>{note}</dd>
    if aside is some(words) { <dd class="saving success">{words}</dd> }
  </div>
}
