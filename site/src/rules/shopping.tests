import ./job { Job, Opening }
import ./length { inch }
import ./plan { make_plan }

fn list_for(openings: List<Opening>) -> List<Text> {
  shopping_list(make_plan(Job { openings })).map(p => "{p.needed} {p.to_buy} {p.item}")
}

test "there's nothing to buy for no openings" { expect list_for([]) == [] }

test "hardware is counted for each copy, with its spares rounded up" {
  doors = Opening { id: 0, kind: :door, width: 72 * inch, height: 80 * inch, quantity: 2 }
  expect list_for([doors]) == [
    "4 4 Exterior pine plywood, 5/8 in (16 mm), 48 × 96 in",
    "4 4 2×4 timber, 72 in long",
    "8 8 Angle brackets",
    "52 58 Wall anchors",
    "36 40 Wood screws",
    "88 97 Large washers",
  ]
}

test "a seam on a post needs screws, but no timber" {
  window = Opening { id: 0, width: 72 * inch, height: 60 * inch, post: 36 * inch }

  // Each half is 40 by 68, with 20 fasteners, of which 5 are on the post.
  expect list_for([window])[1..]
    == ["30 33 Wall anchors", "10 11 Wood screws", "40 44 Large washers"]
}
