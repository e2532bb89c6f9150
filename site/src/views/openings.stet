// The windows and doors to cover.
import icons { Icon }
import widgets/toasts
import ../rules/job { Kind, Opening, Quantity, quantity_advice }
import ../rules/labels { letters }
import ../rules/timber { timber_width }
import ../state
import ./drawing { Letter }
import ./length_field { LengthField }
import ./refusals { Reported, refused_text }
import ./seam_fields { SeamFields }

fn add_opening() {
  var id = 0
  state.change(job => id = job.add_opening())
  Window.focus("name-{id}")
}

fn remove_all() { state.change(job => job.openings = []) }

pub view Openings() {
  <section class="card stack" tabindex="-1">
    <h2 id="openings" tabindex="-1">"Windows and doors"</h2>
    if state.is_save_unreadable {
      <p class="alert warning" role="alert">
        "The house that was saved in this browser couldn't be read."
      </p>
    }
    if state.is_example {
      <p class="example">
        "This is an example house. "
        <button class="link" on.click={remove_all()}>"Clear it and start your own"</button>
      </p>
    } else {
      <p class="muted">
        "Measure the hole in the wall, from outside. The overlap is added for you."
      </p>
    }
    for opening in state.current.openings {
      <OpeningFields opening={opening}/>
    }
    <div class="row">
      <button on.click={add_opening()}><Icon name={icons.plus}/>"Add a window or door"</button>
      if state.current.openings.size > 1 {
        <button class="ghost end" on.click={remove_all()}>"Remove all"</button>
      }
    </div>
  </section>
}

view OpeningFields(opening: Opening) {
  live letter = letters(opening.id)
  id = opening.id

  <div class="opening" role="group" aria-label="Opening {@letter}">
    <div class="naming">
      <Letter opening_id={id}/>
      <input
        id="name-{id}"
        aria-label="Name of {@letter}"
        placeholder="Which room?"
        maxlength="60"
        value={opening.name}
        on.change={state.change_opening(id, it => it.name = value)}
      />
      <select
        aria-label="Kind of {@letter}"
        value={opening.kind}
        on.change={state.change_opening(id, it => it.kind = value)}
      >
        for kind in Kind.all { <option value={kind.name}>{kind.label}</option> }
      </select>
      <button
        class="ghost icon"
        aria-label="Remove {@letter}"
        on.click={state.change(job => job.remove_opening(id))}
      >
        <Icon name={icons.x}/>
      </button>
    </div>
    <div class="sizes">
      <LengthField
        label="Width"
        of={@letter}
        measure={:opening}
        length={opening.width}
        on.enter={state.change_opening(id, it => it.width = value)}
      />
      <LengthField
        label="Height"
        of={@letter}
        measure={:opening}
        length={opening.height}
        on.enter={state.change_opening(id, it => it.height = value)}
      />
      <QuantityField opening={opening}/>
    </div>
    <PostField opening={opening}/>
    <SeamFields opening={opening}/>
  </div>
}

view QuantityField(opening: Opening) {
  live field = "How many of {letters(opening.id)}"
  live figure = "{opening.quantity}"
  live refused = refused_text(@field, opening.quantity, @figure)

  // There's no room under the field for advice, so that goes in a notice.
  fn enter(typed: Str) {
    @refused.forget()
    if typed.to_int() is some(number) and Quantity.of(number) is some(quantity) {
      state.change_opening(opening.id, it => it.quantity = quantity)
    } else {
      @refused.hold(typed)
      toasts.show("{@field}: {quantity_advice}", kind: :error)
    }
  }

  <label>
    "How many"
    <input
      type="number"
      min="1"
      max="99"
      aria-label={@field}
      aria-invalid={@refused.text is not none}
      value={@refused.text else @figure}
      on.change={enter(value)}
    />
    if @refused.refusal is some(refusal) { <Reported refusal={refusal}/> }
  </label>
}

view PostField(opening: Opening) {
  var is_refusing = false
  live is_split = state.part_count(opening.id) > 1

  if not (@is_split or opening.post is not none or @is_refusing) { return }

  units = state.current.units
  is_unused = opening.post != opening.usable_post()

  <div class="post">
    if @is_split {
      <p>"Too large for one sheet. If it has a structural post, the seam can go on that."</p>
    }
    <LengthField
      label="Left side to middle of post"
      hint="It has to be flush with the wall, and at least {units.measure(timber_width(units))} wide."
      of={letters(opening.id)}
      measure={:opening}
      length={opening.post}
      is_optional={true}
      standing={if is_unused { :unused } else { :used }}
      on.enter={state.change_opening(opening.id, it => it.post = value)}
      on.clear={state.change_opening(opening.id, it => it.post = none)}
      on.refusing={@is_refusing = value}
    />
    if is_unused {
      <p class="danger" role="alert">
        "That's too near the right side, or beyond it, so the post isn't used."
      </p>
    }
  </div>
}
