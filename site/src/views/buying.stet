// The list to take to the lumber yard.
import icons { Icon }
import extra/data_table { Query, column }
import widgets/toasts
import ../rules/plan { Plan }
import ../rules/shopping { as_message, shopping_list, spare_percent }
import ./refusals { warning_text }

action copy_list(message: Text) {
  skip if running

  if await Clipboard.write(message) {
    toasts.show("Copied. Paste it into a message to the lumber yard.", kind: :success)
  } else {
    toasts.show("This browser wouldn't copy the list.", kind: :error)
  }
}

pub view Buying(plan: Plan) {
  live purchases = shopping_list(plan)
  live columns = [
    column("item", "Item", sortable: false, cell_class: "wrap"),
    column("needed", "Needed", sortable: false),
    column("to_buy", "Buy", sortable: false),
  ]
  live one_page = Query { page_size: @purchases.size }
  live table = data_table.table(@purchases, purchase => purchase.item, @columns, @one_page)

  <div class="card">
    <data_table.Table table={@table} label="Shopping list" cards={false}>
      view cell(purchase, field) {
        match field {
          "item" => <div class="item">
            <strong>{purchase.item}</strong><small>{purchase.note}</small>
          </div>
          "needed" => <span class="needed muted">{purchase.needed.with_commas()}</span>
          else => <span class="to-buy">{purchase.to_buy.with_commas()}</span>
        }
      }
    </data_table.Table>
  </div>
  <div class="row">
    <span class="muted">"Anchors, screws and washers include {spare_percent}% spare."</span>
    <button class="end screen-only" on.click={copy_list(warning_text() + as_message(@purchases))}>
      <Icon name={icons.clipboard_copy}/>"Copy the list"
    </button>
  </div>
}
