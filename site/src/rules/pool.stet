// A stretch of water with ice all round it.
import ./geometry { Line, Point, point_scale }

// A stretch of a line, from one number of grains along it to another.
pub data Side { line: Line, from: Int, to: Int }

pub fn Side.start(self) -> Point { @line.at(@from) }
pub fn Side.end(self) -> Point { @line.at(@to) }
pub fn Side.low(self) -> Int { min(@from, @to) }
pub fn Side.high(self) -> Int { max(@from, @to) }
pub fn Side.reversed(self) -> Side { Side { line: @line, from: @to, to: @from } }

// Sides that only touch at a corner don't overlap.
pub fn Side.overlaps(self, other: Side) -> Bool {
  max(@low(), other.low()) < min(@high(), other.high()) and @line == other.line
}

// `rim` goes clockwise round the pool, as it's seen with y running down. `islands` has the outlines
// of any ice that floats free inside it, which go the other way.
pub data Pool { rim: List<Side>, islands: List<Side> = [] }

pub fn Pool.sides(self) -> List<Side> { @rim + @islands }

// Areas are counted in units that make them whole numbers.
pub const square_inch = 2 * point_scale

pub fn Pool.area(self) -> Int { signed_area(@rim) + signed_area(@islands) }

// This is the shoelace formula, and is negative for an outline that goes counterclockwise.
pub fn signed_area(outline: [Side]) -> Int {
  outline.sum(side => {
    Line { origin, axis } = side.line
    (origin.x * axis.y - origin.y * axis.x) * (side.to - side.from)
  })
}

// A point that's exactly on a side may count as either in or out.
pub fn Pool.contains(self, point: Point) -> Bool {
  on_rim = @rim.count(side => side.is_east_of(point))
  (on_rim + @islands.count(side => side.is_east_of(point))) % 2 == 1
}

// No axis points up, so the sign of a cross product with one tells east from west.
fn Side.is_east_of(self, point: Point) -> Bool {
  start = @start()
  (start.y <= point.y) != (@end().y <= point.y)
    and @line.axis.x * (point.y - start.y) > @line.axis.y * (point.x - start.x)
}
