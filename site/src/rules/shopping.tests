import ./helpers { SmallSide, from_millimeters, lettered, workable_job }
import ./job { Job, Kind, Opening }
import ./length { inch }
import ./plan { make_plan }

fn list_for(openings: List<Opening>) -> List<Text> {
  shopping_list(make_plan(Job { openings })).map(p => "{p.needed} {p.to_buy} {p.item}")
}

test "there's nothing to buy for no openings" { expect list_for([]) == [] }

test "hardware is counted for each copy, with its spares rounded up" {
  doors = Opening { id: 0, kind: :door, width: 72 * inch, height: 80 * inch, quantity: 2 }
  expect list_for([doors]) == [
    "4 4 Exterior pine plywood, 5/8 in (16 mm), 48 × 96 in",
    "4 4 2×4 timber, 72 in long",
    "8 8 Angle brackets",
    "52 58 Wall anchors",
    "36 40 Wood screws",
    "88 97 Large washers",
  ]
}

test "a seam on a post needs screws, but no timber" {
  window = Opening { id: 0, width: 72 * inch, height: 60 * inch, post: 36 * inch }

  // Each half is 40 by 68, with 20 fasteners, of which 5 are on the post.
  expect list_for([window])[1..]
    == ["30 33 Wall anchors", "10 11 Wood screws", "40 44 Large washers"]
}

test "a door with a post takes a timber on each side of it, and brackets for both" {
  door = Opening { id: 0, kind: :door, width: 72 * inch, height: 80 * inch, post: 36 * inch }

  // The post takes 1 3/4 in from each half of the floor.
  expect list_for([door])[1..3] == ["2 2 2×4 timber, 34 1/4 in long", "4 4 Angle brackets"]
}

type Copies = Int where 1 <= it <= 3
type House = List<(SmallSide, SmallSide, SmallSide?, Kind, Copies)> where it.size <= 5

// Puts up each shutter in turn, by its written marks, and tallies what that takes.
test "the list has all that it takes to put the shutters up" (house: House, settings: Job) {
  set_time_limit(120s)
  openings = house.map(((width, height, post, kind, copies)) => {
    from_millimeters(width, height, kind, post: post, quantity: copies)
  })

  job = workable_job(settings, lettered(openings))
  plan = make_plan(job)
  var used = Map<Text, Int>()
  for panel in plan.panels {
    hole = panel.hole
    for _ in 0..panel.opening.quantity {
      for part in panel.parts {
        (across, down) = (part.holes_across, part.holes_down)
        rows = across.flat_map(x => [(x, down[0]), (x, down[down.size - 1])])
        sides = down.flat_map(y => [(across[0], y), (across[across.size - 1], y)])
        for (x, y) in Set.of(rows + sides) {
          is_over_opening = 0 <= part.rect.x + x - hole.x <= hole.width
            and 0 <= part.rect.y + y - hole.y <= hole.height
          used.get_or_insert(if is_over_opening { "Wood screws" } else { "Wall anchors" }, 0) += 1
          used.get_or_insert("Large washers", 0) += 1
        }
      }

      for timber in panel.supports.filter(support => support.role != :post) {
        used.get_or_insert("2×4 timber, {job.units.measure(timber.length)} long", 0) += 1
        if timber.length * job.units.mark >= inch * 7 / 2 {
          used.get_or_insert("Angle brackets", 0) += 2
        }
      }
    }
  }

  list = shopping_list(plan)
  if not job.openings.is_empty() {
    expect list[0].item.contains("plywood")
    used[list[0].item] = plan.sheets.size
  }

  expect list.map(it => (it.item, it.needed)).sorted()
    == used.map((item, count) => (item, count)).sorted()
  expect list.all(purchase => purchase.to_buy >= purchase.needed)
}
