// The windows and doors to cover.
import icons { Icon }
import widgets/toasts
import ../rules/job { Kind, Opening, Quantity }
import ../rules/labels { letters }
import ../rules/timber { timber_width }
import ../state
import ./drawing { Letter }
import ./length_field { LengthField, is_refusing }
import ./refusals { Reported, refusal_of }
import ./seam_fields { SeamFields }

const post_label = "Left side to middle of post"

fn add_opening() {
  var id = 0
  state.change(job => id = job.add_opening())
  Window.focus("name-{id}")
}

fn remove_all() { state.change(job => job.openings = []) }

pub view Openings() {
  <section class="card stack" tabindex="-1">
    <h2 id="openings" tabindex="-1">"Windows and doors"</h2>
    if state.is_save_unreadable {
      <p class="alert warning" role="alert">
        "The house that was saved in this browser couldn't be read."
      </p>
    }
    if state.is_example {
      <p class="example">
        "This is an example house. "
        <button class="link" on.click={remove_all()}>"Clear it and start your own"</button>
      </p>
    } else {
      <p class="muted">
        "Measure the hole in the wall, from outside. The overlap is added for you."
      </p>
    }
    for opening in state.current.openings {
      <OpeningFields opening={opening}/>
    }
    <div class="row">
      <button on.click={add_opening()}><Icon name={icons.plus}/>"Add a window or door"</button>
      if state.current.openings.size > 1 {
        <button class="ghost end" on.click={remove_all()}>"Remove all"</button>
      }
    </div>
  </section>
}

view OpeningFields(opening: Opening) {
  live letter = letters(opening.id)
  live is_split = state.part_count(opening.id) > 1
  id = opening.id

  <div class="opening" role="group" aria-label="Opening {@letter}">
    <div class="naming">
      <Letter opening_id={id}/>
      <input
        id="name-{id}"
        aria-label="Name of {@letter}"
        placeholder="Which room?"
        maxlength="60"
        value={opening.name}
        on.change={state.change_opening(id, it => it.name = value)}
      />
      <select
        aria-label="Kind of {@letter}"
        value={opening.kind}
        on.change={state.change_opening(id, it => it.kind = value)}
      >
        for kind in Kind.all { <option value={kind.name}>{kind.label}</option> }
      </select>
      <button
        class="ghost icon"
        aria-label="Remove {@letter}"
        on.click={state.change(job => job.remove_opening(id))}
      >
        <Icon name={icons.x}/>
      </button>
    </div>
    <div class="sizes">
      <LengthField
        label="Width"
        of={@letter}
        measure={:opening}
        length={opening.width}
        on.enter={state.change_opening(id, it => it.width = value)}
      />
      <LengthField
        label="Height"
        of={@letter}
        measure={:opening}
        length={opening.height}
        on.enter={state.change_opening(id, it => it.height = value)}
      />
      <QuantityField opening={opening}/>
    </div>
    if @is_split or opening.post is not none or is_refusing(post_label, @letter) {
      <PostField opening={opening} is_split={@is_split}/>
    }
    <SeamFields opening={opening}/>
  </div>
}

view QuantityField(opening: Opening) {
  // As with a length, text that can't be used stays in the field. There's no room under it for
  // advice, so that goes in a notice.
  var refused: Text? = none
  live field = "How many of {letters(opening.id)}"

  task forget_refusal {
    restart on opening.quantity

    @refused = none
  }

  fn enter(typed: Str) {
    @refused = none
    if typed.to_int() is some(number) and Quantity.of(number) is some(quantity) {
      state.change_opening(opening.id, it => it.quantity = quantity)
    } else {
      @refused = typed
      toasts.show("{@field}: Enter a number from 1 to 99.", kind: :error)
    }
  }

  <label>
    "How many"
    <input
      type="number"
      min="1"
      max="99"
      aria-label={@field}
      aria-invalid={@refused is not none}
      value={@refused else "{opening.quantity}"}
      on.change={enter(value)}
    />
    if @refused is some(typed) {
      <Reported refusal={refusal_of(@field, typed, "{opening.quantity}")}/>
    }
  </label>
}

view PostField(opening: Opening, is_split: Bool) {
  units = state.current.units

  <div class="post">
    if is_split {
      <p>"Too large for one sheet. If it has a structural post, the seam can go on that."</p>
    }
    <LengthField
      label={post_label}
      hint="It has to be flush with the wall, and at least {units.measure(timber_width(units))} wide."
      of={letters(opening.id)}
      measure={:opening}
      length={opening.post}
      is_optional={true}
      is_used={opening.post == opening.usable_post()}
      on.enter={state.change_opening(opening.id, it => it.post = value)}
      on.clear={state.change_opening(opening.id, it => it.post = none)}
    />
    if opening.post != opening.usable_post() {
      <p class="danger" role="alert">
        "That's too near the right side, or beyond it, so the post isn't used."
      </p>
    }
  </div>
}
