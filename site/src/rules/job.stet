// All that the homeowner enters. This is what's saved, and a plan is worked out from it.
import json { Json }
import ./clearance { anchor_clearance }
import ./length { Length, Rounding, Units, centimeter, foot, inch, millimeter }
import ./plywood { Thickness, Wood }
import ./stock { Direction, Grain, Stock }

// The kinds of length that are entered. The limits are there to catch a slip, such as feet typed
// for inches. A length between two marks of the tape is rounded in whichever way is safe.
pub table Measure | least: Length   | most: Length | rounding: Rounding {
  opening         | 10 * centimeter | 30 * foot    | :up
  overlap         | 25 * millimeter | foot         | :up
  inset           | 9 * millimeter  | 4 * inch     | :up
  spacing         | 5 * centimeter  | 4 * foot     | :down
  sheet           | 60 * centimeter | 16 * foot    | :down
  kerf            | millimeter      | inch / 2     | :up
  narrowest       | 15 * centimeter | 2 * foot     | :up
  seam            | 0               | 30 * foot    | :up
}

pub fn Measure.accepts(self, length: Length) -> Bool { @least <= length <= @most }

pub fn Measure.marks(self, length: Length, units: Units) -> Int { units.marks(length, @rounding) }

pub type OpeningSide = Length where Measure.opening.accepts(it)
pub type Overlap = Length where Measure.overlap.accepts(it)
pub type Inset = Length where Measure.inset.accepts(it)
pub type Spacing = Length where Measure.spacing.accepts(it)
pub type SheetSide = Length where Measure.sheet.accepts(it)
pub type Kerf = Length where Measure.kerf.accepts(it)
pub type Narrowest = Length where Measure.narrowest.accepts(it)
pub type SeamDistance = Length where Measure.seam.accepts(it)
pub type Quantity = Int where 1 <= it <= 99

pub const quantity_advice = "Enter a number from 1 to 99."

// A door has no wall below it, so its panel stops at the floor.
pub table Kind | label: Str {
  window       | "Window"
  door         | "Door"
}

// An upright seam is measured from the opening's left side, and a level one from its top.
pub data Seam { direction: Direction, distance: SeamDistance }

// In equal parts, a seam can be on the wall to either side of the opening.
pub type KeptDistance = Int where -2 * foot <= it <= 32 * foot

// All of a panel's seams, as a plan had them. They're measured as an entered one is.
pub data KeptSeams { upright: List<KeptDistance>, level: List<KeptDistance> }

// What holds a panel's seams in place: the one that's entered, or else those that are kept.
pub type Pin = entered(Seam) | kept(KeptSeams)

pub data Opening {
  // This gives the opening its letter, which stays the same when others are removed.
  key id: Size,
  name: Text = "",
  kind: Kind = :window,
  width: OpeningSide,
  height: OpeningSide,
  quantity: Quantity = 1,
  // From the left side to the middle of a post that's strong enough to carry a seam.
  post: OpeningSide? = none,
  // These two are its pins, which stay even while they can't be used.
  seam: Seam? = none,
  kept: KeptSeams? = none,
}

pub fn Opening.title(self) -> Text {
  if @name.is_blank() { @kind.label } else { @name.trim() }
}

// In the order that they're tried, so if both can be used, the entered seam is.
pub fn Opening.pins(self) -> List<Pin> {
  var pins = List<Pin>()
  if @seam is some(seam) { pins.push(:entered(seam)) }
  if @kept is some(kept) { pins.push(:kept(kept)) }
  pins
}

// A post that was entered can end up outside the opening, if that's later made narrower.
pub fn Opening.usable_post(self) -> OpeningSide? {
  post = try @post
  if post <= @width - Measure.opening.least { post } else { none }
}

pub table Seams | label: Str {
  equal         | "Equal parts"
  saving        | "Save plywood"
}

pub Seams is Json

// Where the holes go between the corners of a row.
pub table Marking | label: Str {
  even            | "Evenly spread"
  easy            | "Easy to read"
}

pub Marking is Json

pub data Job {
  units: Units = :inches,
  openings: List<Opening> = [],
  overlap: Overlap = 4 * inch,
  spacing: Spacing = 12 * inch,
  // From the edge of a panel to its line of fasteners.
  inset: Inset = inch,
  sheet_width: SheetSide = 4 * foot,
  sheet_length: SheetSide = 8 * foot,
  kerf: Kerf = inch / 8,
  grain: Grain = :either,
  thickness: Thickness = :five_eighths,
  wood: Wood = :pine,
  seams: Seams = :equal,
  // The least that a moved, entered or kept seam may leave on each side of it.
  narrowest: Narrowest = 12 * inch,
  marking: Marking = :even,
} where ids_ascend(openings)

pub Job is Json

// This keeps two openings from sharing a letter.
fn ids_ascend(openings: [Opening]) -> Bool {
  for i in 1..openings.size {
    if openings[i - 1].id >= openings[i].id { return false }
  }

  true
}

// Adds a window of a common size, with the letter after the last, and returns its id.
pub fn Job.add_opening(edit self) -> Int {
  id = if @openings.last() is some(last) { last.id + 1 } else { 0 }
  (width, height) = match @units {
    :inches => (36 * inch, 48 * inch)
    :metric => (90 * centimeter, 120 * centimeter)
  }

  @openings.push(Opening { id, width, height })
  id
}

pub fn Job.replace_opening(edit self, opening: Opening) {
  index = @openings.find_where(other => other.id == opening.id) else return
  @openings[index] = opening
}

pub fn Job.remove_opening(edit self, id: Int) {
  index = @openings.find_where(opening => opening.id == id) else return
  _ = @openings.remove(index)
}

// The overlap, in marks, that leaves just enough wall between the anchors and the opening.
pub fn Job.least_overlap(self) -> Int {
  claim result == @inset.ceil_div(@units.mark) + if @units == :inches { 16 } else { 25 }

  Measure.inset.marks(@inset, @units) + anchor_clearance(@units)
}

pub fn Job.lacks_overlap(self) -> Bool {
  claim result == (@overlap.ceil_div(@units.mark) < @least_overlap())

  Measure.overlap.marks(@overlap, @units) < @least_overlap()
}

// The grain runs along a sheet's longer side, whichever field that was typed in.
pub fn Job.stock(self) -> Stock {
  // The sheet is never taken to be larger than it is, or the blade thinner. Neither is out by as
  // much as a mark, which could split a panel or cost a sheet for nothing.
  claim 0 <= max(@sheet_width, @sheet_length) - result.length * @units.mark < @units.mark
  claim 0 <= min(@sheet_width, @sheet_length) - result.width * @units.mark < @units.mark
  claim 0 <= result.kerf * @units.mark - @kerf < @units.mark
  claim result.grain == @grain

  Stock {
    length: Measure.sheet.marks(max(@sheet_width, @sheet_length), @units),
    width: Measure.sheet.marks(min(@sheet_width, @sheet_length), @units),
    kerf: Measure.kerf.marks(@kerf, @units),
    grain: @grain,
  }
}

test "in other units, a sheet is never taken to be larger than it is, or a blade thinner" {
  job = Job { units: :metric, sheet_width: 8 * foot, sheet_length: 4 * foot }
  expect job.stock() == Stock { length: 2438, width: 1219, kerf: 4, grain: :either }
}
