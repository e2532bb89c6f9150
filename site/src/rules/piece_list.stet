// Each piece, with where it comes from, where it goes and what it weighs.
import fields
import ./plan { Plan }

pub data PieceRow {
  label: Text,
  opening_id: Int,
  opening: Text,
  size: Text,
  sheet: Int,
  grams: Int,
}

pub PieceRow is fields.Fields

pub fn piece_rows(plan: Plan) -> List<PieceRow> {
  plan.pieces.map(piece => {
    opening = plan.job.openings.first_where(it => it.id == piece.opening_id)
      else panic("each piece is for an opening")
    index = plan.sheets.find_where(sheet => sheet.placed.any(placed => placed.piece == piece))
      else panic("each piece is on a sheet")
    PieceRow {
      label: piece.label,
      opening_id: opening.id,
      opening: opening.title(),
      size: plan.job.units.dimensions(piece.width, piece.height),
      sheet: index + 1,
      grams: plan.piece_grams(piece),
    }
  })
}
