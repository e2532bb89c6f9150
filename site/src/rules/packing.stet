// Lays out pieces on as few sheets as it can find a way to.
import ./sheet { Piece, Sheet }
import ./stock { Direction, Stock, allows, fits }
import ./strategy { Strategy, all_strategies }

data Spot { sheet: Int, offcut: Int, grain: Direction }

spec fn times_drawn(piece: Piece, sheets: [Sheet]) -> Int {
  sheets.sum(sheet => sheet.placed.map(p => p.piece).count_of(piece))
}

// The sheets hold these pieces, with none missing, repeated or added. Each sheet is of this stock,
// and none is bought for nothing.
pub spec fn lays_out(sheets: [Sheet], pieces: [Piece], stock: Stock) -> Bool {
  (every piece: Piece { times_drawn(piece, sheets) == pieces.count_of(piece) })
    and every sheet in sheets { sheet.stock == stock and sheet.placed.size > 0 }
}

pub fn pack(pieces: [Piece], stock: Stock) -> List<Sheet> {
  proved require every piece in pieces { fits(piece.width, piece.height, stock) }
  claim lays_out(result, pieces, stock)
  claim never panics except [prelude.Slice.sum]

  strategies = all_strategies()
  var best = pack_by(strategies[0], pieces, stock)
  for strategy in strategies[1..] {
    sheets = pack_by(strategy, pieces, stock)
    if expense(sheets) < expense(best) { best = sheets }
  }

  best
}

// Fewer sheets are best, then fewer cuts, and then a larger offcut to keep for repairs.
fn expense(sheets: [Sheet]) -> (Int, Int, Int) {
  offcut_areas = sheets.flat_map(sheet => sheet.offcuts.map(offcut => offcut.area()))
  (sheets.size, sheets.sum(sheet => sheet.cuts.size), -(offcut_areas.max() else 0))
}

pub fn pack_by(strategy: Strategy, pieces: [Piece], stock: Stock) -> List<Sheet> {
  proved require every piece in pieces { fits(piece.width, piece.height, stock) }
  claim lays_out(result, pieces, stock)

  ordered = pieces.sorted_by(piece => strategy.rank(piece))
  var sheets = List<Sheet>()
  for done, piece in ordered {
    invariant lays_out(sheets, ordered[..done], stock)

    place(edit sheets, piece, strategy, stock)
  }

  sheets
}

fn place(edit sheets: List<Sheet>, piece: Piece, strategy: Strategy, stock: Stock) {
  proved require fits(piece.width, piece.height, stock)
  proved require every sheet in sheets { sheet.stock == stock and sheet.placed.size > 0 }
  claim every sheet in sheets { sheet.stock == stock and sheet.placed.size > 0 }
  claim every other: Piece {
    times_drawn(other, sheets) == times_drawn(other, old sheets) + [piece].count_of(other)
  }

  spot = best_spot(sheets, piece, strategy, stock) else {
    sheets.push(start_sheet(piece, strategy, stock))
    return
  }

  cut_at(edit sheets[spot.sheet], spot, piece, strategy)
}

fn start_sheet(piece: Piece, strategy: Strategy, stock: Stock) -> Sheet {
  proved require fits(piece.width, piece.height, stock)

  var sheet = Sheet(stock)
  spot = best_spot([sheet], piece, strategy, stock) else panic("every piece fits a new sheet")
  cut_at(edit sheet, spot, piece, strategy)
  sheet
}

fn cut_at(edit sheet: Sheet, spot: Spot, piece: Piece, strategy: Strategy) {
  proved require has_room(sheet, spot, piece, sheet.stock)

  first = strategy.first_stroke(piece, sheet.offcuts[spot.offcut], spot.grain)
  sheet.cut_out(piece, spot.offcut, spot.grain, first)
}

spec fn has_room(sheet: Sheet, spot: Spot, piece: Piece, stock: Stock) -> Bool {
  0 <= spot.offcut < sheet.offcuts.size
    and allows(stock.grain, spot.grain)
    and piece.fits_on(sheet.offcuts[spot.offcut], spot.grain)
}

spec fn is_free(spot: Spot, sheets: [Sheet], piece: Piece, stock: Stock) -> Bool {
  0 <= spot.sheet < sheets.size and has_room(sheets[spot.sheet], spot, piece, stock)
}

fn best_spot(sheets: [Sheet], piece: Piece, strategy: Strategy, stock: Stock) -> Spot? {
  claim if result is some(spot) { is_free(spot, sheets, piece, stock) }
  claim if result is none {
    every grain in stock.directions() { is_full(sheets, piece, grain) }
  }

  var spots = List<Spot>()
  directions = stock.directions()
  for tried, grain in directions {
    invariant every spot in spots { is_free(spot, sheets, piece, stock) }
    invariant spots.size > 0 or every k in 0..tried { is_full(sheets, piece, directions[k]) }

    spec before = spots.size
    for i, sheet in sheets {
      invariant spots.size >= before and (spots.size > 0 or is_full(sheets[..i], piece, grain))

      for j, offcut in sheet.offcuts {
        invariant spots.size > 0 or every k in 0..j { not piece.fits_on(sheet.offcuts[k], grain) }

        if piece.fits_on(offcut, grain) { spots.push(Spot { sheet: i, offcut: j, grain }) }
      }
    }
  }

  spots.min_by(spot => strategy.cost(piece, sheets[spot.sheet].offcuts[spot.offcut], spot.grain))
}

spec fn is_full(sheets: [Sheet], piece: Piece, grain: Direction) -> Bool {
  every sheet in sheets {
    every offcut in sheet.offcuts { not piece.fits_on(offcut, grain) }
  }
}
