// Each piece, with where it comes from, where it goes and what it weighs.
import fields
import ./job { Job }
import ./plan { Plan }
import ./plywood
import ./sheet { Piece }

pub data PieceRow {
  label: Text,
  opening_id: Int,
  opening: Text,
  size: Text,
  sheet: Int,
  grams: Int,
}

pub PieceRow is fields.Fields

pub fn piece_rows(plan: Plan) -> List<PieceRow> {
  plan.pieces.map(piece => {
    opening = plan.job.openings.first_where(it => it.id == piece.opening_id)
      else panic("each piece is for an opening")
    index = plan.sheets.find_where(sheet => sheet.placed.any(placed => placed.piece == piece))
      else panic("each piece is on a sheet")
    PieceRow {
      label: piece.label,
      opening_id: opening.id,
      opening: opening.title(),
      size: plan.job.units.dimensions(piece.width, piece.height),
      sheet: index + 1,
      grams: piece_grams(piece, plan.job),
    }
  })
}

pub fn piece_grams(piece: Piece, job: Job) -> Int { grams(piece.width * piece.height, job) }

pub fn sheet_grams(job: Job) -> Int {
  stock = job.stock()
  grams(stock.length * stock.width, job)
}

fn grams(square_marks: Int, job: Job) -> Int {
  plywood.grams(square_marks, job.units, job.thickness, job.wood)
}
