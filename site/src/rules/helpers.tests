// Shorthands for the tests of the rules.
import ./circle { Circle }
import ./coast
import ./geometry { Axis, Line, Spot, grains_per_inch }
import ./geyser { Geyser }
import ./ice { Ice }
import ./lake { Lake }
import ./needle { Needle }
import ./pool { Side }
import ./spring { Spring }

pub const inch = grains_per_inch
pub const second = 110 * inch
pub const plenty = 1_000_000 * inch

pub fn line(x: Int, y: Int, axis: Axis) -> Line { Line { origin: Spot { x, y }, axis } }

pub fn spring_at(x: Int, y: Int, radius: Int) -> Spring {
  Spring { circle: Circle { center: Spot { x, y }, radius } }
}

pub fn geyser_at(x: Int, y: Int, radius: Int, head_start: Int = 0) -> Geyser {
  Geyser { circle: Circle { center: Spot { x, y }, radius }, head_start }
}

pub fn box(left: Int, top: Int, right: Int, bottom: Int) -> List<Side> {
  corners = [(left, top), (right, top), (right, bottom), (left, bottom)]
  coast.ring(corners.map(((x, y)) => Spot { x, y }))
}

// A lake that's 1000 inches by 100, with its corner at the origin.
pub fn long_lake(springs: [Spring] = [], floes: [Side] = []) -> Lake {
  Lake(box(0, 0, 1000, 100), floes, springs, plenty)
}

// Four seeds whose needles close a square round the middle of the lake. They all stop together, in
// dead heats at its corners.
pub fn square(side: Int) -> List<Line> {
  half = side / 2
  [line(0, -half, :deg0), line(half, 0, :deg90), line(0, half, :deg0), line(-half, 0, :deg90)]
}

// The needles that grew from seeds, without the ancient ice.
pub fn sown_needles(ice: Ice) -> List<Needle> {
  ice.needles.filter(needle => not needle.is_ancient())
}

// Generated seeds are crowded onto a few spots, so that ties and shared lines are common.
pub type Near = Int where -6 <= it <= 6

// Where a test sows a seed, and how long it then waits.
pub data Sowing { x: Near, y: Near, axis: Axis, pause: u8 }
