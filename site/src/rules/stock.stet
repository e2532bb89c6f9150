// The sheets that are on sale, and the ways that a piece may lie on one.
import json { Json }
import ./length { Span }

// The way that something runs once the panel is on the wall.
pub type Direction = upright | level

pub Direction is Json

// The ways that the face grain may run. On a sheet, it runs along the length.
pub table Grain | label: Str {
  either        | "Either way"
  upright       | "Up and down only"
  level         | "Side to side only"
}

pub Grain is Json

pub table allows(grain: Grain, direction: Direction) -> Bool {
  :either  | _        => true
  :upright | :upright => true
  :level   | :level   => true
  _        | _        => false
}

// `kerf` is the width of the wood that the saw blade turns to dust.
pub data Stock { length: Span, width: Span, kerf: Span, grain: Grain }

pub fn Stock.directions(self) -> List<Direction> {
  claim every direction: Direction { result.has(direction) == allows(@grain, direction) }

  Direction.all.filter(direction => allows(@grain, direction))
}

pub fn Stock.has_room_for(self, width: Int, height: Int) -> Bool {
  claim result == fits(width, height, self)

  (allows(@grain, :upright) and width <= @width and height <= @length)
    or (allows(@grain, :level) and width <= @length and height <= @width)
}

// Whether a piece of this size can be cut from one sheet, in a direction that's allowed.
pub spec fn fits(width: Int, height: Int, stock: Stock) -> Bool {
  (stock.grain != :level and width <= stock.width and height <= stock.length)
    or (stock.grain != :upright and width <= stock.length and height <= stock.width)
}
