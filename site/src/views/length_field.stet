// A field for a length, which takes effect at Enter or as the focus leaves.
import ../rules/job { Measure }
import ../rules/length { Length, Units }
import ../rules/typed_length { read_length }
import ../state
import ./refusals { Refusal, Reported, refusal_of, refused_text }

// What the plan makes of a field's length.
pub type Standing =
  | used
  // The plan leaves it out, and the field's owner says why.
  | unused
  // The plan leaves it out, and the field gives this reason.
  | objected_to(why: Text)
  // An entry in another field has taken its place.
  | replaced

// `of` tells this field from others that have the same label, for someone who can't see the page.
// A refusal goes when its field does, so one that comes and goes has to stay while it's `refusing`.
pub view LengthField(
  label: Str,
  measure: Measure,
  length: Length?,
  on.enter: Length,
  on.clear,
  on.refusing: Bool,
  is_optional: Bool = false,
  standing: Standing = :used,
  of: Str = "",
  hint: Str = "",
) {
  live units = state.current.units
  live marks = length.map(it => measure.marks(it, @units))
  live figure = @marks.map(it => @units.figure(it)) else ""
  live in_use = if standing == :used { @marks.map(it => @units.measure(it)) } else { none }
  live field = if of.is_empty() { Text(label) } else { "{label} of {of}" }
  live refused = refused_text(@field, length, @in_use, outlasts: standing == :replaced)
  live is_refusing = @refused.text is not none
  live left_out: Refusal? = match standing {
    :used | :replaced => none
    :unused => refusal_of(@field, @figure, none)
    :objected_to(why) => Refusal { field: @field, line: "{@field}: “{@figure}” isn't used. {why}" }
  }

  task forget_for_new_units {
    restart on @units

    @refused.forget()
  }

  task tell_owner {
    restart on @is_refusing

    on.refusing(@is_refusing)
  }

  fn enter(typed: Str) {
    @refused.forget()
    if is_optional and typed.is_blank() {
      on.clear()
    } else if read_length(typed, @units) is some(entered) and measure.accepts(entered) {
      on.enter(entered)
    } else {
      @refused.hold(typed)
    }
  }

  <label>
    {label}
    <span class="input">
      <input
        aria-label={@field}
        aria-invalid={@is_refusing or standing is :objected_to(_)}
        autocomplete="off"
        placeholder={if is_optional { "None" } else { "" }}
        value={@refused.text else @figure}
        on.change={enter(value)}
      />
      <span>{@units.symbol}</span>
    </span>
    if @refused.text is some(typed) {
      <small class="danger" role="alert">
        <Advice typed={typed} measure={measure} units={@units}/>
        if @in_use is some(kept) { " Still using {kept}." }
      </small>
    } else if standing is :objected_to(why) {
      <small class="danger" role="alert">"This isn't used. {why}"</small>
    } else if not hint.is_empty() {
      <small>{hint}</small>
    }
  </label>
  if (@refused.refusal else @left_out) is some(refusal) { <Reported refusal={refusal}/> }
}

view Advice(typed: Str, measure: Measure, units: Units) {
  if read_length(typed, units) is none {
    (bare, with_unit) = match units {
      :inches => ("36 1/2", `3' 6"`)
      :metric => ("91.5", "915 mm")
    }
    "Write it like "
    <span class="sample">{bare}</span>
    " or "
    <span class="sample">{with_unit}</span>
    "."
  } else {
    (least, most) = (units.marks(measure.least, :up), units.marks(measure.most, :down))
    "Enter {units.figure(least)} to {units.measure(most)}."
  }
}
