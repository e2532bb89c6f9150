// Where an opening's seams are kept or entered, so that a shutter that's been cut stays as it is.
import ../rules/design { objection_to_pin }
import ../rules/job { Job, KeptSeams, Measure, Opening, Pin, Seam }
import ../rules/labels { letters }
import ../rules/moving { Objection }
import ../rules/stock { Direction }
import ../rules/timber { shortest_timber }
import ../state
import ./length_field { LengthField, Standing }
import ./refusals { Refusal, Reported }

table label_for(direction: Direction) -> Str {
  :upright => "Left side to upright seam"
  :level   => "Top to level seam"
}

// The words for one seam, and for more.
table Number | seams: Str | it: Str | is_not: Str {
  one        | "seam"     | "It"    | "isn't"
  several    | "seams"    | "They"  | "aren't"
}

fn number_of(kept: KeptSeams) -> Number {
  if kept.upright.size + kept.level.size > 1 { :several } else { :one }
}

pub view SeamFields(opening: Opening) {
  // A press starts the fields over, so that it also replaces any text that they refused.
  var presses = 0
  var refusing = Set<Direction>()

  // The others that the last press had to keep. They drop out as they're released, or it's undone.
  var others: List<Int> = []
  live also_kept = state.current.openings.filter(it => it.kept is not none and @others.has(it.id))
  live letter = letters(opening.id)
  live can_keep = state.can_keep_seams(opening.id)
  live has_pin = not opening.pins().is_empty()
  live planned: Number = if state.part_count(opening.id) > 2 { :several } else { :one }
  live has_fields =
    state.can_enter_seam(opening.id) or opening.seam is not none or @refusing.size > 0

  fn keep() {
    @others = state.keep_seams(opening.id)
    @presses += 1
  }

  if not (@can_keep or @has_pin or @has_fields) { return }

  <div class="seam">
    if opening.kept is some(kept) {
      <KeptNote opening={opening} kept={kept}/>
    } else if @has_fields {
      <p>"Once it's cut, enter its seam so that it stays put. A blank lets it move again."</p>
    } else {
      <p>"Once it's cut, keep its {@planned.seams} so that nothing moves."</p>
    }
    <div class="presses">
      <button
        class="small"
        aria-label="Keep the current {@planned.seams} of {@letter}"
        disabled={not @can_keep}
        on.click={keep()}
      >
        "Keep the current {@planned.seams}"
      </button>
      if @has_pin {
        seams = (opening.kept.map(number_of) else Number.one).seams
        <button
          class="small"
          aria-label="Release the {seams} of {@letter}"
          on.click={state.release_seams(opening.id)}
        >
          "Release the {seams}"
        </button>
      }
    </div>
    if @has_pin and not @also_kept.is_empty() {
      <p class="also-kept" role="status">
        "The seams of {@also_kept.map(it => letters(it.id)).join(", ")} were kept too, so that none would move."
      </p>
    }
    if @has_fields {
      <EntryFields key={@presses} opening={opening} refusing={edit @refusing}/>
    }
  </div>
}

// Kept seams have no fields, so this speaks for them.
view KeptNote(opening: Opening, kept: KeptSeams) {
  live why = why_unused(:kept(kept), opening)
  number = number_of(kept)
  field = "The kept {number.seams} of {letters(opening.id)}"

  if @why is some(why) {
    <p class="danger" role="alert">"The kept {number.seams} {number.is_not} used. {why}"</p>
    <Reported refusal={Refusal { field, line: "{field} {number.is_not} used. {why}" }}/>
  } else {
    <p>"{field} won't move until released."</p>
  }
}

// There's a field for each direction, and an entry in one takes the place of the other's, and of
// any kept seams. `refusing` has the directions whose fields hold refused text.
view EntryFields(opening: Opening, edit refusing: Set<Direction>) {
  live objection = if opening.seam is some(seam) {
    why_unused(:entered(seam), opening)
  } else {
    none
  }

  fn standing_of(direction: Direction) -> Standing {
    seam = opening.seam else return :used
    if seam.direction != direction { return :replaced }

    if @objection is some(why) { :objected_to(why) } else { :used }
  }

  fn enter(seam: Seam) {
    state.change_opening(opening.id, it => it = Opening { ..it, seam, kept: none })
  }

  fn clear(direction: Direction) {
    state.change_opening(opening.id, it => if it.seam?.direction == direction { it.seam = none })
  }

  // Each field reports as it appears, and a needless edit would draw the opening's seams again.
  fn note_refusing(direction: Direction, is_refusing: Bool) {
    if is_refusing == @refusing.has(direction) { return }

    if is_refusing { @refusing.add(direction) } else { _ = @refusing.swap_remove(direction) }
  }

  for direction in Direction.all {
    <LengthField
      label={label_for(direction)}
      of={letters(opening.id)}
      measure={:seam}
      length={if opening.seam?.direction == direction { opening.seam?.distance } else { none }}
      is_optional={true}
      standing={standing_of(direction)}
      on.enter={enter(Seam { direction, distance: value })}
      on.clear={clear(direction)}
      on.refusing={note_refusing(direction, value)}
    />
  }
}

fn why_unused(pin: Pin, opening: Opening) -> Text? {
  number: Number = if pin is :kept(kept) { number_of(kept) } else { :one }
  explain(try objection_to_pin(pin, opening, state.current), number, state.current)
}

fn explain(objection: Objection, number: Number, job: Job) -> Text {
  narrowest = job.units.measure(Measure.narrowest.marks(job.narrowest, job.units))
  (shortest, it) = (job.units.measure(shortest_timber(job.units)), number.it)
  match objection {
    :has_entry => "The entered seam is used instead."
    :has_post => "The opening has a post."
    :off_post => "{it} wouldn't suit the post."
    :part_count(1) => "The panel is in one piece."
    :part_count(count) => "The panel has {count} parts, and an entered seam makes two."
    :new_part_count(count) => "The panel now has {count.with_noun("part", "parts")}."
    :timber_outside =>
      "{if number == :one { "Its" } else { "A" }} 2×4 wouldn't be wholly inside the opening."
    :too_narrow => "{it} would leave a part under {narrowest} across."
    :fits_no_sheet => "{it} would leave a part that fits no sheet in an allowed direction."
    :short_timber =>
      "{it} would make a 2×4 under {shortest} long, which is too short for its brackets."
    :no_placing => "The holes couldn't all be placed where they'd hold."
  }
}
