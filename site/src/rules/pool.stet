// A stretch of water with ice all round it.
import ./geometry { Axis, Line, Point, Spot, point_scale }

// A stretch of a line, from one number of grains along it to another.
pub data Side { line: Line, from: Int, to: Int }

pub fn Side.start(self) -> Point { @line.at(@from) }
pub fn Side.end(self) -> Point { @line.at(@to) }
pub fn Side.low(self) -> Int { min(@from, @to) }
pub fn Side.high(self) -> Int { max(@from, @to) }
pub fn Side.reversed(self) -> Side { Side { line: @line, from: @to, to: @from } }

// Whether a place on the side's line is on the side.
pub spec fn Side.spans(self, along: Int) -> Bool { @from <= along <= @to or @to <= along <= @from }

// Sides that only touch at a corner don't overlap.
pub fn Side.overlaps(self, other: Side) -> Bool {
  spec share_a_grain = any at: Int {
    @spans(at) and @spans(at + 1) and other.spans(at) and other.spans(at + 1)
  }

  claim result == (@line == other.line and share_a_grain)

  spec first = max(@low(), other.low())
  prove if first < min(@high(), other.high()) {
    @spans(first) and @spans(first + 1) and other.spans(first) and other.spans(first + 1)
  }

  max(@low(), other.low()) < min(@high(), other.high()) and @line == other.line
}

// `rim` goes clockwise round the pool, as it's seen with y running down. `islands` has the outlines
// of any ice that floats free inside it, which go the other way.
pub data Pool { rim: List<Side>, islands: List<List<Side>> = [] }

pub spec fn Pool.boundary(self) -> [Side] { @rim + @islands.flat_map(island => island) }

pub fn Pool.sides(self) -> List<Side> {
  claim result == @boundary()

  @rim + @islands.flat_map(island => island)
}

// Areas are counted in units that make them whole numbers.
pub const square_inch = 2 * point_scale

pub fn Pool.area(self) -> Int {
  claim result * point_scale == @doubled_area()

  signed_area(@rim) + @islands.sum(island => signed_area(island))
}

// Twice the area, in the square of a Point's unit.
pub spec fn Pool.doubled_area(self) -> Int {
  shoelace(@rim) + @islands.sum(island => shoelace(island))
}

// The textbook's formula for twice the area of a closed outline, from its corners.
pub spec fn shoelace(outline: [Side]) -> Int { outline.sum(corners_crossed) }

spec fn corners_crossed(side: Side) -> Int {
  line = side.line
  line.x_at(side.from) * line.y_at(side.to) - line.y_at(side.from) * line.x_at(side.to)
}

// This is negative for an outline that goes counterclockwise.
pub fn signed_area(outline: [Side]) -> Int {
  claim result * point_scale == shoelace(outline)

  outline.sum(side => side.swept_area())
}

// The area of the triangle between the side and the middle of the lake.
fn Side.swept_area(self) -> Int {
  claim result * point_scale == corners_crossed(self)

  Line { origin, axis } = @line
  (origin.x * axis.y - origin.y * axis.x) * (@to - @from)
}

// A point that's exactly on a side may count as either in or out.
pub fn Pool.contains(self, point: Point) -> Bool {
  claim result == @holds(point.x, point.y)

  goes_round(@rim, point) and not @islands.any(island => goes_round(island, point))
}

pub spec fn Pool.holds(self, x: Int, y: Int) -> Bool {
  encloses(@rim, x, y) and every island in @islands { not encloses(island, x, y) }
}

pub spec fn is_in(pool: Pool, spot: Spot) -> Bool {
  pool.holds(spot.x * point_scale, spot.y * point_scale)
}

// A point is inside a closed outline if the way due east from it crosses an odd number of sides.
pub spec fn encloses(outline: [Side], x: Int, y: Int) -> Bool {
  outline.count(side => passes_east_of(side, x, y)) % 2 == 1
}

spec fn passes_east_of(side: Side, x: Int, y: Int) -> Bool {
  opaque

  (start_x, start_y) = (side.line.x_at(side.from) - x, side.line.y_at(side.from) - y)
  (end_x, end_y) = (side.line.x_at(side.to) - x, side.line.y_at(side.to) - y)
  turn = start_x * end_y - start_y * end_x
  (start_y <= 0 < end_y and turn > 0) or (end_y <= 0 < start_y and turn < 0)
}

pub fn goes_round(outline: [Side], point: Point) -> Bool {
  claim result == encloses(outline, point.x, point.y)

  outline.count(side => side.is_east_of(point)) % 2 == 1
}

// No axis points up, so the sign of a cross product with one tells east from west.
fn Side.is_east_of(self, point: Point) -> Bool {
  claim result == passes_east_of(self, point.x, point.y)

  start = @start()
  proof turns_with_its_axis(@line.axis, start.x - point.x, start.y - point.y, @to - @from)
  (start.y <= point.y) != (@end().y <= point.y)
    and @line.axis.x * (point.y - start.y) > @line.axis.y * (point.x - start.x)
}

// A side is its axis times its length, so the cross product of its ends goes by the axis's.
proof fn turns_with_its_axis(axis: Axis, x: Int, y: Int, length: Int) {
  spec turn = x * (y + axis.y * length) - y * (x + axis.x * length)
  claim if axis.y * length > 0 { (turn > 0) == (axis.y * x > axis.x * y) }
  claim if axis.y * length < 0 { (turn < 0) == (axis.y * x > axis.x * y) }
}
