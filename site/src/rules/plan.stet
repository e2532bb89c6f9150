// The whole plan for a job. The claims on `make_plan` are the rules that the page promises.
import ./job { Job }
import ./labels { piece_label }
import ./packing { lays_out, pack }
import ./panel { MissesWall, Panel, design }
import ./plywood
import ./sheet { Piece, Sheet }
import ./soundness { is_sound }

// Far more than a house needs. Beyond this, the page would stall after each change.
pub const most_pieces = 500

// There's one panel for each opening, and its pieces are repeated for the opening's quantity.
pub data Plan { job: Job, panels: List<Panel>, pieces: List<Piece>, sheets: List<Sheet> }

pub type Problem = misses_wall | too_many_pieces(count: Int)

pub fn make_plan(job: Job) -> Plan {
  claim if succeeds {
    result.job == job and result.panels.map(panel => panel.opening) == job.openings
  }

  claim if succeeds {
    every panel in result.panels { is_sound(panel, job) }
  }

  claim if succeeds { result.pieces == result.panels.flat_map(pieces_of) }

  claim if succeeds { lays_out(result.sheets, result.pieces, job.stock()) }
  claim if job.misses_wall() and job.openings.size > 0 { fails }

  panels = job.openings.map(opening => design(opening, job)) catch MissesWall(_) {
    fail Problem.misses_wall
  }

  count = panels.sum(panel => panel.opening.quantity * panel.parts.size)
  if count > most_pieces { fail Problem.too_many_pieces(count) }

  var pieces = List<Piece>()
  for panel in panels { pieces += pieces_of(panel) }

  Plan { job, panels, pieces, sheets: pack(pieces, job.stock()) }
}

fn pieces_of(panel: Panel) -> List<Piece> {
  claim result.size == panel.opening.quantity * panel.parts.size
  claim every i in 0..result.size {
    rect = panel.parts[i % panel.parts.size].rect
    result[i].width == rect.width and result[i].height == rect.height
  }

  (opening, part_count) = (panel.opening, panel.parts.size)
  List.filled_by(opening.quantity * part_count, i => {
    (number, part) = (i / part_count + 1, i % part_count)
    rect = panel.parts[part].rect
    label = piece_label(opening.id, number, part, part_count)
    Piece { label, opening_id: opening.id, width: rect.width, height: rect.height }
  })
}

pub fn Plan.grams(self, square_marks: Int) -> Int {
  plywood.grams(square_marks, @job.units, @job.thickness, @job.wood)
}

pub fn Plan.piece_grams(self, piece: Piece) -> Int { @grams(piece.width * piece.height) }
