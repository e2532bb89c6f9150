// A field for a length, which takes effect at Enter or as the focus leaves.
import ../rules/job { Measure }
import ../rules/length { Length, Units }
import ../rules/typed_length { read_length }
import ../state

// `of` tells this field from others that have the same label, for someone who can't see the page.
pub view LengthField(
  label: Str,
  measure: Measure,
  length: Length?,
  on.enter: Length,
  on.clear,
  is_optional: Bool = false,
  of: Str = "",
  hint: Str = "",
) {
  // Text that can't be used stays in the field, so that it can be corrected.
  var refused: Text? = none
  live units = state.current.units
  live marks = length.map(it => measure.marks(it, @units))
  live figure = @marks.map(it => @units.figure(it)) else ""

  task forget_refusal {
    restart on length, @units

    @refused = none
  }

  fn enter(typed: Str) {
    @refused = none
    if is_optional and typed.is_blank() {
      on.clear()
    } else if read_length(typed, @units) is some(entered) and measure.accepts(entered) {
      on.enter(entered)
    } else {
      @refused = typed
    }
  }

  <label>
    {label}
    <span class="input">
      <input
        aria-label={if of.is_empty() { label } else { "{label} of {of}" }}
        aria-invalid={@refused is not none}
        autocomplete="off"
        placeholder={if is_optional { "None" } else { "" }}
        value={@refused else @figure}
        on.change={enter(value)}
      />
      <span>{@units.symbol}</span>
    </span>
    if @refused is some(typed) {
      <small class="danger" role="alert">
        {advice(typed, measure, @units)}
        if @marks is some(kept) { " Still using {@units.measure(kept)}." }
      </small>
    } else if not hint.is_empty() {
      <small>{hint}</small>
    }
  </label>
}

fn advice(typed: Str, measure: Measure, units: Units) -> Text {
  if read_length(typed, units) is not none {
    (least, most) = (units.marks(measure.least, :up), units.marks(measure.most, :down))
    return "Enter {units.figure(least)} to {units.measure(most)}."
  }

  match units {
    :inches => `Write it like 36 1/2 or 3' 6".`
    :metric => "Write it like 91.5 or 915 mm."
  }
}
