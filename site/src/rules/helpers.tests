import ./design { design }
import ./job { Job, Kind, Opening }
import ./length { Units, inch, millimeter }
import ./panel { NoPlacing, Panel }

// The sizes are in inches.
pub fn opening_of(width: Int, height: Int, kind: Kind = :window) -> Opening {
  Opening { id: 0, kind, width: width * inch, height: height * inch }
}

// Each is a count of copies, and then a width and a height in inches.
pub fn openings_of(sizes: [(Int, Int, Int)], doors_from: Int? = none) -> List<Opening> {
  List.filled_by(sizes.size, id => {
    (quantity, width, height) = sizes[id]
    kind: Kind = if doors_from is some(first) and id >= first { :door } else { :window }
    Opening { ..opening_of(width, height, kind: kind), id, quantity }
  })
}

// In millimeters. Even on the smallest sheet, a few openings of these sizes come to fewer pieces
// than a plan can have.
pub type SmallSide = Int where 100 <= it <= 1700

// For generated openings. Each test has its own range for these sizes.
pub fn from_millimeters(
  width: Int,
  height: Int,
  kind: Kind,
  post: Int? = none,
  quantity: Int = 1,
) -> Opening {
  Opening {
    id: 0,
    kind,
    quantity,
    width: width * millimeter,
    height: height * millimeter,
    post: post.map(from_left => from_left * millimeter),
  }
}

// Gives the openings their ids, in order.
pub fn lettered(openings: [Opening]) -> List<Opening> {
  List.filled_by(openings.size, id => Opening { ..openings[id], id })
}

pub fn part_sizes(panel: Panel) -> List<Text> {
  panel.parts.map(part => Units.inches.dimensions(part.rect.width, part.rect.height))
}

// A job that has a plan: its overlap is raised as far as need be, and it leaves out any opening
// that can't be fastened.
pub fn workable_job(settings: Job, openings: [Opening]) -> Job {
  job = Job { ..settings, overlap: max(settings.overlap, settings.inset + inch) }
  Job { ..job, openings: openings.filter(opening => can_be_fastened(opening, job)) }
}

fn can_be_fastened(opening: Opening, job: Job) -> Bool {
  _ = design(opening, job) catch NoPlacing(_) { return false }
  true
}

// On a generated sheet, few panels are split.
pub fn with_usual_sheet(settings: Job) -> Job {
  Job { ..settings, sheet_width: 48 * inch, sheet_length: 96 * inch }
}
