// The entries that the plan doesn't use. A printout and a copied list have no fields to say so.
import runs

// `line` is what the warning says of it.
pub data Refusal { key field: Text, line: Text }

// `in_use` is none for an optional field that has no value in use.
pub fn refusal_of(field: Str, typed: Str, in_use: Text?) -> Refusal {
  entry = if typed.is_blank() { "A blank" } else { "“{typed}”" }
  Refusal { field, line: "{field}: {entry} was refused. Still using {in_use else "none"}." }
}

// Text that a field can't use stays in it, so that it can be corrected. It goes when the field's
// `value` changes, unless it `outlasts` that.
pub helper refused_text<T: Equal + Copy + Owned>(
  field: Str,
  value: T,
  in_use: Text?,
  outlasts: Bool = false,
) {
  pub var text: Text? = none
  pub live refusal = @text.map(typed => refusal_of(field, typed, in_use))

  task forget_for_new_value {
    restart on value

    if not outlasts { forget() }
  }

  pub fn hold(typed: Str) { @text = typed }

  pub fn forget() { @text = none }
}

const heading = "Warning: this plan doesn't use all that was entered."

var refusals: List<Refusal> = []

// A field draws this for as long as it refuses an entry.
pub view Reported(refusal: Refusal) {
  task report {
    restart on refusal

    field = refusal.field
    on_exit(() => @refusals.retain(other => other.field != field))
    @refusals.push(refusal)

    // Nothing opens this gate, so the task lasts until it's stopped.
    await runs.Gate().wait()
  }
}

pub view Warning() {
  if not @refusals.is_empty() {
    <div class="alert warning">
      <div>
        <strong>{heading}</strong>
        <ul>
          for refusal in @refusals { <li>{refusal.line}</li> }
        </ul>
      </div>
    </div>
  }
}

// The same warning, to go before a message. It's empty if nothing is refused.
pub fn warning_text() -> Text {
  if @refusals.is_empty() { return "" }

  "{heading}\n{@refusals.map(it => it.line).join("\n")}\n\n"
}
