import ./geometry { Rect }
import ./stock { Grain }

fn stock_of(grain: Grain, kerf: Int = 1) -> Stock { Stock { length: 96, width: 48, kerf, grain } }

fn pieces_of(sizes: [(Int, Int)]) -> List<Piece> {
  List.filled_by(sizes.size, i => Piece {
    label: "P{i}",
    opening_id: i,
    width: sizes[i].0,
    height: sizes[i].1,
  })
}

fn sheets_for(sizes: [(Int, Int)], grain: Grain = :either) -> Int {
  pack(pieces_of(sizes), stock_of(grain)).size
}

test "no pieces take no sheets" { expect sheets_for([]) == 0 }

test "two exact halves don't come out of one sheet, because of the blade" {
  expect sheets_for([(48, 48), (48, 48)]) == 2
  expect sheets_for([(48, 48), (48, 47)]) == 1
}

test "pieces are turned to share a sheet only if that's allowed" {
  sizes = [(31, 44), (31, 44), (31, 44)]
  expect sheets_for(sizes) == 1
  expect sheets_for(sizes, grain: :upright) == 2
}

test "small pieces come out of the offcuts of large ones" {
  expect sheets_for([(17, 20), (35, 48), (48, 60), (17, 39), (30, 60), (35, 48)]) == 2
}

// Follows a sheet's cuts as a person would, and returns the boards that end up on the floor. A cut
// can only be made through the whole of a board that's loose at the time.
fn saw_up(sheet: Sheet, kerf: Int) -> List<Rect> {
  var boards: List<Rect> = [Rect { x: 0, y: 0, width: 96, height: 48 }]
  for cut in sheet.cuts {
    board = boards.remove(boards.find(cut.board) else panic("that board isn't loose"))
    extent = if cut.stroke == :rip { board.height } else { board.width }
    if cut.keep >= extent { panic("the cut is off the board") }
    for (start, size) in [(0, Int(cut.keep)), (cut.keep + kerf, extent - cut.keep - kerf)] {
      if size <= 0 { continue }
      boards.push(match cut.stroke {
        :rip => Rect { ..board, y: board.y + start, height: size }
        :crosscut => Rect { ..board, x: board.x + start, width: size }
      })
    }
  }

  boards
}

type Short = Int where 1 <= it <= 48
type Long = Int where 1 <= it <= 96
type Kerf = Int where 1 <= it <= 4

test "making the cuts in order frees each piece once" (
  sides: List<(Short, Long)>,
  grain: Grain,
  kerf: Kerf,
) {
  pieces = pieces_of(sides.map(((a, b)) => if grain == :level {
    (Int(b), Int(a))
  } else {
    (Int(a), Int(b))
  }))

  var freed = List<Text>()
  for sheet in pack(pieces, stock_of(grain, kerf)) {
    boards = saw_up(sheet, kerf)
    expect boards.size == sheet.placed.size + sheet.offcuts.size
    expect sheet.offcuts.all(offcut => boards.has(offcut))
    freed += sheet.placed.filter(p => boards.has(p.rect)).map(p => p.piece.label)
  }

  expect freed.sorted() == pieces.map(piece => piece.label).sorted()
}
