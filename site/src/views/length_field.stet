// A field for a length, which takes effect at Enter or as the focus leaves.
import ../rules/job { Measure }
import ../rules/length { Length, Units }
import ../rules/typed_length { read_length }
import ../state
import ./refusals { Reported, is_listed, refusal_of }

fn field_name(label: Str, of: Str) -> Text {
  if of.is_empty() { label } else { "{label} of {of}" }
}

pub fn is_refusing(label: Str, of: Str) -> Bool { is_listed(field_name(label, of)) }

// `of` tells this field from others that have the same label, for someone who can't see the page.
// `is_used` is false for a length that's kept, but that the plan has to leave out, and `objection`
// can say why. `is_replaced` is true while an entry in another field takes the place of this one's.
pub view LengthField(
  label: Str,
  measure: Measure,
  length: Length?,
  on.enter: Length,
  on.clear,
  is_optional: Bool = false,
  is_used: Bool = true,
  objection: Text? = none,
  is_replaced: Bool = false,
  of: Str = "",
  hint: Str = "",
) {
  // Text that can't be used stays in the field, so that it can be corrected.
  var refused: Text? = none
  live units = state.current.units
  live marks = length.map(it => measure.marks(it, @units))
  live figure = @marks.map(it => @units.figure(it)) else ""
  live in_use = if is_used { @marks.map(it => @units.measure(it)) } else { none }
  live field = field_name(label, of)

  task forget_for_new_length {
    restart on length

    if not is_replaced { @refused = none }
  }

  task forget_for_new_units {
    restart on @units

    @refused = none
  }

  fn enter(typed: Str) {
    @refused = none
    if is_optional and typed.is_blank() {
      on.clear()
    } else if read_length(typed, @units) is some(entered) and measure.accepts(entered) {
      on.enter(entered)
    } else {
      @refused = typed
    }
  }

  <label>
    {label}
    <span class="input">
      <input
        aria-label={@field}
        aria-invalid={@refused is not none or objection is not none}
        autocomplete="off"
        placeholder={if is_optional { "None" } else { "" }}
        value={@refused else @figure}
        on.change={enter(value)}
      />
      <span>{@units.symbol}</span>
    </span>
    if @refused is some(typed) {
      <small class="danger" role="alert">
        <Advice typed={typed} measure={measure} units={@units}/>
        if @in_use is some(kept) { " Still using {kept}." }
      </small>
    } else if objection is some(why) {
      <small class="danger" role="alert">"This isn't used. {why}"</small>
    } else if not hint.is_empty() {
      <small>{hint}</small>
    }
  </label>
  if @refused is not none or not is_used {
    why = if @refused is none { objection } else { none }
    <Reported refusal={refusal_of(@field, @refused else @figure, @in_use, objection: why)}/>
  }
}

view Advice(typed: Str, measure: Measure, units: Units) {
  if read_length(typed, units) is none {
    (bare, with_unit) = match units {
      :inches => ("36 1/2", `3' 6"`)
      :metric => ("91.5", "915 mm")
    }
    "Write it like "
    <span class="sample">{bare}</span>
    " or "
    <span class="sample">{with_unit}</span>
    "."
  } else {
    (least, most) = (units.marks(measure.least, :up), units.marks(measure.most, :down))
    "Enter {units.figure(least)} to {units.measure(most)}."
  }
}
