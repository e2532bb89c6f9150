// The labeled pieces that a panel is cut into.
import ./geometry { Rect }
import ./job { Opening }
import ./labels { piece_label, read_label }
import ./panel { Panel }
import ./sheet { Piece, Sheet }

// Far more than a house needs. Beyond this, the page would stall after each change.
pub const most_pieces = 500

// The pieces are the parts of the panel's first copy, then of its second, and so on. Each has the
// size of its part, and a label that says which it is.
pub fn pieces_of(panel: Panel) -> List<Piece> {
  proved require panel.opening.quantity * panel.parts.size <= most_pieces
  claim result.size == panel.opening.quantity * panel.parts.size
  claim every i, piece in result {
    (copies_before, part) = (i / panel.parts.size, i % panel.parts.size)
    rect = panel.parts[part].rect
    (piece.width, piece.height, piece.opening_id) == (rect.width, rect.height, panel.opening.id)
      and read_label(piece.label.bytes)
        == (panel.opening.id, copies_before + 1, if panel.parts.size == 1 { 0 } else { part + 1 })
  }

  claim every piece in result { read_label(piece.label.bytes).0 == panel.opening.id }
  claim labels_differ(result)

  labeled_pieces(panel.opening, panel.parts.map(part => part.rect))
}

// The holes have no bearing on this.
fn labeled_pieces(opening: Opening, rects: [Rect]) -> List<Piece> {
  proved require opening.quantity * rects.size <= most_pieces

  part_count = rects.size
  List.filled_by(opening.quantity * part_count, i => {
    (number, part) = (i / part_count + 1, i % part_count)
    rect = rects[part]
    label = piece_label(opening.id, number, part, part_count)
    Piece { label, opening_id: opening.id, width: rect.width, height: rect.height }
  })
}

// Two pieces with one label would pass for the same one, and the other might never be cut.
pub spec fn labels_differ(pieces: [Piece]) -> Bool {
  every i in 0..pieces.size {
    every j in 0..i { pieces[i].label != pieces[j].label }
  }
}

pub spec fn times_labeled(label: Str, sheets: [Sheet]) -> Int {
  sheets.sum(sheet => sheet.placed.count(placed => placed.piece.label == label))
}
