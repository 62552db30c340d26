// The rules work in whole numbers, and things that move smoothly use vectors of inches. These
// convert between the two.
import shading { Vec2, vec2 }
import ../rules/geometry { Point, Spot, point_scale }
import ../rules/pool { Pool, Side }

pub fn of_spot(spot: Spot) -> Vec2 { vec2(F32(spot.x), F32(spot.y)) }

pub fn of_point(point: Point) -> Vec2 {
  vec2(F32(F64(point.x) / F64(point_scale)), F32(F64(point.y) / F64(point_scale)))
}

pub fn nearest_spot(at: Vec2) -> Spot {
  Spot { x: at.x.round().to_int_clamped(-2000, 2000), y: at.y.round().to_int_clamped(-2000, 2000) }
}

pub fn middle_of(side: Side) -> Vec2 { of_point(side.start()).mix(of_point(side.end()), 0.5) }

// The balance point of a pool's rim.
pub fn center_of(pool: Pool) -> Vec2 {
  var sum = Vec2.zero(), perimeter: F32 = 0
  for side in pool.rim {
    length = F32(side.high() - side.low())
    sum += middle_of(side) * length
    perimeter += length
  }

  sum / perimeter
}

pub fn angle_of(direction: Vec2) -> F32 { direction.y.atan2(direction.x) }

pub fn inches_between(a: Vec2, b: Vec2) -> Int { (a - b).length().to_int_clamped() }
