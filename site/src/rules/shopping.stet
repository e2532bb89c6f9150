// What to buy for a plan.
import fields
import ./panel { Fastener, Panel }
import ./plan { Plan }
import ./supports { Support }

// A few always strip, snap or roll off the ladder.
pub const spare_percent = 10

pub data Purchase { item: Text, note: Text, needed: Int, to_buy: Int }
pub Purchase is fields.Fields

pub fn fastener_count(plan: Plan, fastener: Fastener) -> Int {
  plan.panels.sum(panel => panel.opening.quantity * panel.count(fastener))
}

// A post is already there.
fn timbers_to_buy(panel: Panel) -> List<Support> { panel.supports.filter(it => it.role != :post) }

fn bracket_count(plan: Plan) -> Int {
  plan.panels.sum(panel => {
    timbers = timbers_to_buy(panel).count(it => not it.is_too_short(plan.job.units))
    2 * timbers * panel.opening.quantity
  })
}

pub fn shopping_list(plan: Plan) -> List<Purchase> {
  (anchors, screws) = (fastener_count(plan, :anchor), fastener_count(plan, :screw))
  timber = timber_purchases(plan)
  brackets = bracket_count(plan)
  hardware = [
    exactly(
      brackets,
      "Angle brackets",
      "With their fixings, for both ends of each timber that's long enough",
    ),
    with_spares(anchors, "Wall anchors", "Ask your builder which kind suits your wall"),
    with_spares(screws, "Wood screws", "To fasten plywood to timber"),
    with_spares(anchors + screws, "Large washers", "One under each anchor and screw"),
  ]

  ([sheet_purchase(plan)] + timber + hardware).filter(purchase => purchase.needed > 0)
}

// The list as plain text, to send in a message.
pub fn as_message(purchases: [Purchase]) -> Text {
  "Storm shutters\n" + purchases.map(purchase => "{purchase.to_buy} × {purchase.item}").join("\n")
}

fn sheet_purchase(plan: Plan) -> Purchase {
  (job, stock) = (plan.job, plan.job.stock())
  size = job.units.dimensions(stock.width, stock.length)
  item = "{job.wood.label} plywood, {job.thickness.label}, {size}"
  exactly(plan.sheets.size, item, "There's no spare sheet for a wrong cut")
}

// One line for each length, with the longest first.
fn timber_purchases(plan: Plan) -> List<Purchase> {
  var counts = Map<Int, Int>()
  for panel in plan.panels {
    for timber in timbers_to_buy(panel) {
      counts.get_or_insert(timber.length, 0) += panel.opening.quantity
    }
  }

  longest_first = counts.map((length, count) => (length, count)).sorted_by(((length, _)) => -length)
  longest_first.map(((length, count)) => {
    item = "2×4 timber, {plan.job.units.measure(length)} long"
    exactly(count, item, "Goes behind a seam, or the foot of a door's panel")
  })
}

fn exactly(needed: Int, item: Str, note: Str) -> Purchase {
  Purchase { item, note, needed, to_buy: needed }
}

fn with_spares(needed: Int, item: Str, note: Str) -> Purchase {
  Purchase { item, note, needed, to_buy: needed + (needed * spare_percent).ceil_div(100) }
}
