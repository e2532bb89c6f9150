// A sheet's cuts, in words.
import ./geometry { Point }
import ./length { Units }
import ./sheet { Cut, Piece, Sheet }

// `frees` has the pieces that are finished once this cut is made.
pub data Instruction { cut: Text, board: Text, frees: List<Piece> }

pub fn instructions_for(sheet: Sheet, units: Units) -> List<Instruction> {
  List.filled_by(sheet.cuts.size, index => {
    cut = sheet.cuts[index]
    size = units.dimensions(cut.board.width, cut.board.height)
    board = if index == 0 { "the whole sheet" } else { "the {size} board" }
    Instruction { cut: describe(cut, units), board, frees: freed_by(index, sheet) }
  })
}

fn describe(cut: Cut, units: Units) -> Text {
  match cut.stroke {
    :rip => "Rip {units.measure(cut.keep)} from the top"
    :crosscut => "Crosscut {units.measure(cut.keep)} from the left"
  }
}

// A piece is freed by the last cut through any board that it's part of.
fn freed_by(index: Int, sheet: Sheet) -> List<Piece> {
  freed = sheet.placed.filter(placed => {
    corner = Point { x: placed.rect.x, y: placed.rect.y }
    sheet.cuts.find_last_where(cut => cut.board.holds(corner)) == index
  })

  freed.map(placed => placed.piece)
}
