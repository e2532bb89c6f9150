// One sheet of plywood as it's sawn up.
//
// The only way to get a piece is to saw a loose board in two, so every cut runs from edge to edge.
import ./geometry { Rect }
import ./length { Span }
import ./stock { Direction, Stock, allows }

// A whole panel, or one part of a split one, with its size as it hangs on the wall.
pub data Piece { label: Text, opening_id: Int, width: Span, height: Span }

// How far a piece reaches along a sheet and across it.
pub fn Piece.footprint(self, grain: Direction) -> (Span, Span) {
  match grain {
    :upright => (@height, @width)
    :level => (@width, @height)
  }
}

pub fn Piece.fits_on(self, board: Rect, grain: Direction) -> Bool {
  (along, across) = @footprint(grain)
  along <= board.width and across <= board.height
}

// A sheet lies with its length, and so its grain, running along x.
pub data Placed { piece: Piece, rect: Rect, grain: Direction }

// A rip runs along the grain, and a crosscut across it.
pub type Stroke = rip | crosscut

// A cut right through `board`, which leaves `keep` above the blade or to its left.
pub data Cut { board: Rect, stroke: Stroke, keep: Span }

pub fn Cut.kept(self) -> Rect {
  match @stroke {
    :rip => Rect { ..@board, height: @keep }
    :crosscut => Rect { ..@board, width: @keep }
  }
}

pub type Sheet {
  pub readonly stock: Stock,
  pub readonly placed: List<Placed>,
  pub readonly offcuts: List<Rect>,
  pub readonly cuts: List<Cut>,
}
  // Each piece is on the sheet, at its true size, with its grain in a direction that's allowed.
  claim every p in @placed { is_on_sheet(p.rect, @stock) and is_true_to_size(p, @stock) }
  // There's room for the blade between any two pieces.
  claim every i in 0..@placed.size {
    every j in 0..i { are_apart(@placed[i].rect, @placed[j].rect, @stock.kerf) }
  }
  // No cut takes any wood from a piece.
  claim every cut in @cuts {
    every p in @placed { misses(cut, p.rect, @stock.kerf) }
  }
  // The same goes for the offcuts, which later pieces are cut from.
  claim every offcut in @offcuts { is_on_sheet(offcut, @stock) }
  claim every i in 0..@offcuts.size {
    every j in 0..@offcuts.size { i == j or are_apart(@offcuts[i], @offcuts[j], @stock.kerf) }
  }
  claim every offcut in @offcuts {
    every p in @placed { are_apart(offcut, p.rect, @stock.kerf) }
  }
  claim every cut in @cuts {
    every offcut in @offcuts { misses(cut, offcut, @stock.kerf) }
  }
  // Each cut goes right through a board that the cuts before it have left loose.
  claim every i in 0..@cuts.size {
    is_on_board(@cuts[i]) and times_loose(@cuts[i].board, @cuts[..i], @stock) > 0
  }
  // Once they've all been made, the loose boards are just the pieces and the offcuts.
  claim every board: Rect {
    times_loose(board, @cuts, @stock)
      == @placed.count(p => p.rect == board) + @offcuts.count_of(board)
  }

spec fn is_on_board(cut: Cut) -> Bool {
  cut.keep < if cut.stroke == :rip { cut.board.height } else { cut.board.width }
}

// This is 1 if the board is lying loose after these cuts, and otherwise 0.
spec fn times_loose(board: Rect, cuts: [Cut], stock: Stock) -> Int {
  is_sheet = (board.x, board.y, board.width, board.height) == (0, 0, stock.length, stock.width)
  cuts.sum(cut => times_gained(board, cut, stock.kerf)) + if is_sheet { 1 } else { 0 }
}

// A cut uses up its board, and leaves what's on each side of the blade.
spec fn times_gained(board: Rect, cut: Cut, kerf: Int) -> Int {
  (x, y, width, height) = (cut.board.x, cut.board.y, cut.board.width, cut.board.height)
  (keep, used) = (cut.keep, cut.keep + kerf)
  this = (board.x, board.y, board.width, board.height)
  is_side = match cut.stroke {
    :rip => this == (x, y, width, keep) or this == (x, y + used, width, height - used)
    :crosscut => this == (x, y, keep, height) or this == (x + used, y, width - used, height)
  }

  if board == cut.board { -1 } else if is_side { 1 } else { 0 }
}

spec fn is_on_sheet(rect: Rect, stock: Stock) -> Bool {
  0 <= rect.x <= stock.length - rect.width and 0 <= rect.y <= stock.width - rect.height
}

spec fn is_true_to_size(placed: Placed, stock: Stock) -> Bool {
  (piece, rect) = (placed.piece, placed.rect)
  match placed.grain {
    :upright => stock.grain != :level and rect.width == piece.height and rect.height == piece.width
    :level => stock.grain != :upright and rect.width == piece.width and rect.height == piece.height
  }
}

spec fn are_apart(a: Rect, b: Rect, kerf: Int) -> Bool {
  a.x + a.width + kerf <= b.x
    or b.x + b.width + kerf <= a.x
    or a.y + a.height + kerf <= b.y
    or b.y + b.height + kerf <= a.y
}

spec fn misses(cut: Cut, rect: Rect, kerf: Int) -> Bool {
  board = cut.board
  (x, y, width, height) = match cut.stroke {
    :rip => (board.x, board.y + cut.keep, board.width, kerf)
    :crosscut => (board.x + cut.keep, board.y, kerf, board.height)
  }

  x + width <= rect.x
    or rect.x + rect.width <= x
    or y + height <= rect.y
    or rect.y + rect.height <= y
}

pub fn Sheet.new(stock: Stock) -> Sheet {
  whole = Rect { x: 0, y: 0, width: stock.length, height: stock.width }
  Sheet { stock, placed: [], offcuts: [whole], cuts: [] }
}

// Cuts a piece from the top left corner of the offcut at `index`.
pub fn Sheet.cut_out(edit self, piece: Piece, index: Int, grain: Direction, first: Stroke) {
  require 0 <= index < @offcuts.size
  require allows(@stock.grain, grain) and piece.fits_on(@offcuts[index], grain)
  claim @stock == old @stock
  claim @placed.map(p => p.piece) == (old @placed).map(p => p.piece) + [piece]

  (along, across) = piece.footprint(grain)
  match first {
    :rip => {
      @rip(index, across)
      @crosscut(index, along)
    }
    :crosscut => {
      @crosscut(index, along)
      @rip(index, across)
    }
  }

  rect = @offcuts.swap_remove(index)
  @placed.push(Placed { piece, rect, grain })
}

// Both cuts leave the part that's kept at `index`. What's beyond the blade becomes a new offcut,
// unless it's so thin that the blade takes all of it.
fn Sheet.rip(edit self, index: Int, keep: Span) {
  require 0 <= index < @offcuts.size and keep <= @offcuts[index].height
  claim @stock == old @stock and identical(@placed, old @placed)
  claim @offcuts.get(index) == Rect { ..old @offcuts[index], height: keep }

  board = @offcuts[index]
  if keep == board.height { return }

  cut = Cut { board, stroke: :rip, keep }
  used = keep + @stock.kerf
  @offcuts[index] = cut.kept()
  if used < board.height {
    @offcuts.push(Rect { ..board, y: board.y + used, height: board.height - used })
  }

  @cuts.push(cut)
}

fn Sheet.crosscut(edit self, index: Int, keep: Span) {
  require 0 <= index < @offcuts.size and keep <= @offcuts[index].width
  claim @stock == old @stock and identical(@placed, old @placed)
  claim @offcuts.get(index) == Rect { ..old @offcuts[index], width: keep }

  board = @offcuts[index]
  if keep == board.width { return }

  cut = Cut { board, stroke: :crosscut, keep }
  used = keep + @stock.kerf
  @offcuts[index] = cut.kept()
  if used < board.width {
    @offcuts.push(Rect { ..board, x: board.x + used, width: board.width - used })
  }

  @cuts.push(cut)
}
