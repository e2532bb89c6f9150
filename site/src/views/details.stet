// The plan's chapters. The screen shows one at a time, and a printout has them all.
import widgets/tabs
import ../rules/job { Job, Measure }
import ../rules/plan { Plan }
import ./buying { Buying }
import ./carrying { Carrying }
import ./cutting { Cutting }
import ./drilling { Drilling }

table Chapter | tab: Str   | title: Str {
  cutting     | "Cutting"  | "Cutting diagrams"
  drilling    | "Drilling" | "Fasteners and seams"
  buying      | "Shopping" | "Shopping list"
  carrying    | "Weights"  | "Pieces and their weights"
}

// This is outside the view, so that it lasts through a moment when there's no plan.
var selected = Chapter.cutting

pub view Details(plan: Plan) {
  <div class="details" id="plan">
    <tabs.Tabs
      id="chapters"
      class="screen-only"
      aria-label="The plan"
      items={Chapter.all}
      selected={@selected}
      on.select={@selected = value}
    >
      view label(chapter) { {chapter.tab} }
    </tabs.Tabs>
    <tabs.Panel id="chapters">
      for chapter in Chapter.all {
        <section class="chapter stack" id={chapter.name} class.print-only={chapter != @selected}>
          <h2 class="print-only">{chapter.title}</h2>
          match chapter {
            :cutting => <Cutting plan={plan}/>
            :drilling => <Drilling plan={plan}/>
            :buying => <Buying plan={plan}/>
            :carrying => <Carrying plan={plan}/>
          }
        </section>
      }
    </tabs.Panel>
    <SmallPrint job={plan.job}/>
  </div>
}

// A printout has no fields, so this says what it was worked out from.
view SmallPrint(job: Job) {
  units = job.units
  overlap = units.measure(Measure.overlap.marks(job.overlap, units))
  spacing = units.measure(Measure.spacing.marks(job.spacing, units))

  <footer class="small-print muted">
    <p>"Planned with {overlap} of overlap, and fasteners at most {spacing} apart."</p>
    if job.marking == :easy {
      <p>
        "Drilling marks are {job.marking.label}: between the corners, each is at the nearest "
        "{if units == :inches { "half inch" } else { "centimeter" }}, "
        "unless that would break the spacing or a clearance."
      </p>
    }
    <p>
      "This counts materials. It doesn't tell you what wind they'll stand, so show it to your "
      "builder, above all where there's a seam. Always leave yourself a way out of the house."
    </p>
  </footer>
}
