// Where an opening's seam is entered, so that a shutter that's been cut stays as it is.
import ../rules/job { Job, Measure, Opening, Seam }
import ../rules/labels { letters }
import ../rules/moving { Objection, objection_to_entry }
import ../rules/stock { Direction }
import ../rules/supports { shortest_timber }
import ../state
import ./length_field { LengthField, is_refusing }

table label_for(direction: Direction) -> Str {
  :upright => "Left side to upright seam"
  :level   => "Top to level seam"
}

pub fn is_refusing_seam(letter: Str) -> Bool {
  Direction.all.any(direction => is_refusing(label_for(direction), letter))
}

// There's a field for each direction, and an entry in one takes the place of the other's.
pub view SeamFields(opening: Opening, can_keep: Bool) {
  // A press starts the fields over, so that it also replaces any text that they refused.
  var presses = 0
  live objection = objection_to_entry(opening, state.current).map(it => explain(it, state.current))
  id = opening.id

  fn keep() {
    state.keep_seam(opening.id)
    @presses += 1
  }

  fn clear(direction: Direction) {
    state.change_opening(opening.id, it => if it.seam?.direction == direction { it.seam = none })
  }

  <div class="seam">
    <p>"Once it's cut, enter its seam so that it stays put. A blank lets it move again."</p>
    <button
      class="small"
      aria-label="Keep the current seam of {letters(id)}"
      disabled={not can_keep}
      on.click={keep()}
    >
      "Keep the current seam"
    </button>
    for direction in Direction.all {
      is_entered = opening.seam?.direction == direction
      <LengthField
        key={@presses}
        label={label_for(direction)}
        of={letters(id)}
        measure={:seam}
        length={if is_entered { opening.seam?.distance } else { none }}
        is_optional={true}
        is_replaced={opening.seam is not none and not is_entered}
        is_used={not is_entered or @objection is none}
        objection={if is_entered { @objection } else { none }}
        on.enter={state.change_opening(id, it => it.seam = Seam { direction, distance: value })}
        on.clear={clear(direction)}
      />
    }
  </div>
}

fn explain(objection: Objection, job: Job) -> Text {
  narrowest = job.units.measure(Measure.narrowest.marks(job.narrowest, job.units))
  shortest = job.units.measure(shortest_timber(job.units))
  match objection {
    :has_post => "The opening has a post."
    :part_count(1) => "The panel is in one piece."
    :part_count(count) => "The panel has {count} parts, and an entered seam makes two."
    :timber_outside => "Its 2×4 wouldn't be wholly inside the opening."
    :too_narrow => "It would leave a part under {narrowest} across."
    :fits_no_sheet => "It would leave a part that fits no sheet in an allowed direction."
    :short_timber =>
      "It would make a 2×4 under {shortest} long, which is too short for its brackets."
    :no_placing => "The holes couldn't all be placed where they'd hold."
  }
}
