import ./example { example_job }
import ./sawyer { Sawyer }
import ./helpers { SmallSide, from_millimeters, lettered, workable_job }
import ./job { Job, Kind, Opening }
import ./length { foot, inch, millimeter }
import ./plan { make_plan }
import ./stock { Grain }

fn expect_steps_to_work(job: Job) {
  plan = make_plan(job)
  var finished = List<Text>()
  for sheet in plan.sheets {
    var sawyer = Sawyer(job)
    steps = instructions_for(sheet, job.units)
    if steps.is_empty() {
      expect sheet.placed.size == 1
      piece = sheet.placed[0].piece
      sawyer.put_aside(job.units.dimensions(piece.width, piece.height))
      finished.push(piece.label)
    }

    for step in steps {
      sawyer.follow("{step.cut} of {step.board}")
      for piece in step.frees {
        sawyer.put_aside(job.units.dimensions(piece.width, piece.height))
        finished.push(piece.label)
      }
    }
  }

  expect finished.sorted() == plan.pieces.map(piece => piece.label).sorted()
}

test "the written steps cut the example from each common sheet" {
  (sheet_width, sheet_length) = each(
    (4 * foot, 8 * foot),
    (10 * foot, 4 * foot),
    (5 * foot, 5 * foot),
    (2 * foot, 4 * foot),
    (1250 * millimeter, 2500 * millimeter),
  )
  (units, grain) = (each(Units.inches, Units.metric), each(Grain.either, :upright, :level))
  expect_steps_to_work(Job { ..example_job, units, grain, sheet_width, sheet_length })
}

test "a step can finish two pieces, and a sheet can need no step" {
  halves = Opening { id: 0, width: 40 * inch, height: 639 * inch / 16, quantity: 2 }
  whole = Opening { id: 1, width: 40 * inch, height: 88 * inch }
  job = Job { openings: [halves, whole] }
  steps = make_plan(job).sheets.map(sheet => instructions_for(sheet, :inches))
  expect steps.map(list => list.map(step => step.frees.size)) == [[], [2]]
  expect_steps_to_work(job)
}

type Copies = Int where 1 <= it <= 3
type House = List<(SmallSide, SmallSide, Kind, Copies)> where it.size <= 6

test "the written steps finish each piece once, on any sheet" (house: House, settings: Job) {
  set_time_limit(120s)
  openings = house.map(((width, height, kind, copies)) => {
    from_millimeters(width, height, kind, quantity: copies)
  })

  // The edge distance has no bearing on the cuts, and the least one allows the most overlaps.
  expect_steps_to_work(workable_job(Job { ..settings, inset: 9 * millimeter }, lettered(openings)))
}
