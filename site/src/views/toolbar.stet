// The controls that apply to the whole page.
import icons { Icon }
import widgets/tooltips
import ../rules/length { Units }
import ../state

// Leaving a field for the button can refuse its entry, and that warning has to be on the paper.
action print_plan() {
  skip if running

  await next_draw()
  Window.print()
}

pub view Toolbar() {
  <div class="row screen-only">
    <div class="segmented" role="group" aria-label="Units">
      for units in Units.all {
        <button
          aria-pressed={state.current.units == units}
          on.click={state.change(job => job.units = units)}
        >
          {units.label}
        </button>
      }
    </div>
    <button
      class="ghost icon"
      aria-label="Undo"
      data-tip="Undo"
      disabled={not state.can_undo}
      on.click={state.go_back()}
    >
      <Icon name={icons.undo_2}/>
    </button>
    <button
      class="ghost icon"
      aria-label="Redo"
      data-tip="Redo"
      disabled={not state.can_redo}
      on.click={state.go_forward()}
    >
      <Icon name={icons.redo_2}/>
    </button>
    <button class="primary" disabled={not state.has_plan} on.click={print_plan()}>
      <Icon name={icons.printer}/>"Print the plan"
    </button>
    <tooltips.Tooltips/>
  </div>
}
