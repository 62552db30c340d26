// A stretch of water with ice all round it.
import ./geometry { Line, Point, point_scale }

// A stretch of a line, from one number of grains along it to another.
pub data Side { line: Line, from: Int, to: Int }

pub fn Side.start(self) -> Point { @line.at(@from) }
pub fn Side.end(self) -> Point { @line.at(@to) }
pub fn Side.low(self) -> Int { min(@from, @to) }
pub fn Side.high(self) -> Int { max(@from, @to) }
pub fn Side.reversed(self) -> Side { Side { line: @line, from: @to, to: @from } }

// Sides that only touch at a corner don't overlap.
pub fn Side.overlaps(self, other: Side) -> Bool {
  max(@low(), other.low()) < min(@high(), other.high()) and @line == other.line
}

// `rim` goes clockwise round the pool, as it's seen with y running down. `islands` has the outlines
// of any ice that floats free inside it, which go the other way.
pub data Pool { rim: List<Side>, islands: List<Side> = [] }

pub fn Pool.sides(self) -> List<Side> { @rim + @islands }

// Areas are counted in units that make them whole numbers.
pub const square_inch = 2 * point_scale

pub fn Pool.area(self) -> Int {
  claim result * point_scale == @doubled_area()

  signed_area(@rim) + signed_area(@islands)
}

// Twice the area, in the square of a Point's unit.
pub spec fn Pool.doubled_area(self) -> Int { shoelace(@rim) + shoelace(@islands) }

// The textbook's formula for twice the area of a closed outline, from its corners.
pub spec fn shoelace(outline: [Side]) -> Int { outline.sum(corners_crossed) }

spec fn corners_crossed(side: Side) -> Int {
  line = side.line
  line.x_at(side.from) * line.y_at(side.to) - line.y_at(side.from) * line.x_at(side.to)
}

// This is negative for an outline that goes counterclockwise.
pub fn signed_area(outline: [Side]) -> Int {
  claim result * point_scale == shoelace(outline)

  outline.sum(side => side.swept_area())
}

// The area of the triangle between the side and the middle of the lake.
fn Side.swept_area(self) -> Int {
  claim result * point_scale == corners_crossed(self)

  Line { origin, axis } = @line
  (origin.x * axis.y - origin.y * axis.x) * (@to - @from)
}

// A point that's exactly on a side may count as either in or out.
pub fn Pool.contains(self, point: Point) -> Bool {
  on_rim = @rim.count(side => side.is_east_of(point))
  (on_rim + @islands.count(side => side.is_east_of(point))) % 2 == 1
}

// No axis points up, so the sign of a cross product with one tells east from west.
fn Side.is_east_of(self, point: Point) -> Bool {
  start = @start()
  (start.y <= point.y) != (@end().y <= point.y)
    and @line.axis.x * (point.y - start.y) > @line.axis.y * (point.x - start.x)
}
