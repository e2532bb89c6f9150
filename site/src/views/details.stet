// The plan's chapters. The screen shows one at a time, and a printout has them all.
import widgets/tabs
import ../rules/plan { Plan }
import ./buying { Buying }
import ./carrying { Carrying }
import ./cutting { Cutting }
import ./drilling { Drilling }

table Chapter | tab: Str   | title: Str {
  cutting     | "Cutting"  | "Cutting diagrams"
  drilling    | "Drilling" | "Fasteners and seams"
  buying      | "Shopping" | "Shopping list"
  carrying    | "Weights"  | "Pieces and their weights"
}

// This is outside the view, so that it lasts through a moment when there's no plan.
var selected = Chapter.cutting

pub view Details(plan: Plan) {
  <div class="details">
    <tabs.Tabs
      id="chapters"
      class="screen-only"
      aria-label="The plan"
      items={Chapter.all}
      selected={@selected}
      on.select={@selected = value}
    >
      view label(chapter) { {chapter.tab} }
    </tabs.Tabs>
    <tabs.Panel id="chapters">
      for chapter in Chapter.all {
        <section class="chapter stack" id={chapter.name} class.print-only={chapter != @selected}>
          <h2 class="print-only">{chapter.title}</h2>
          match chapter {
            :cutting => <Cutting plan={plan}/>
            :drilling => <Drilling plan={plan}/>
            :buying => <Buying plan={plan}/>
            :carrying => <Carrying plan={plan}/>
          }
        </section>
      }
    </tabs.Panel>
  </div>
}
