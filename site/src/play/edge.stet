// A side of a polygon, in inches.
import shading { Vec2, saturate }
import ../rules/needle { Needle }
import ../rules/pool { Side }
import ./place

pub data Edge { from: Vec2, to: Vec2 }

pub fn Edge.of(side: Side) -> Edge {
  Edge { from: place.of_point(side.start()), to: place.of_point(side.end()) }
}

pub fn Edge.along(needle: Needle) -> Edge {
  Edge { from: place.of_point(needle.point(:back)), to: place.of_point(needle.point(:front)) }
}

// The top left and bottom right corners of the box round a polygon.
pub fn bounds(edges: [Edge]) -> (Vec2, Vec2) {
  var low = edges[0].from, high = edges[0].from
  for edge in edges { (low, high) = (low.min(edge.to), high.max(edge.to)) }
  (low, high)
}

// How far along the edge its nearest point is, from 0 to 1.
pub fn Edge.progress(self, at: Vec2) -> F32 {
  span = @to - @from
  saturate((at - @from).dot(span) / max(span.length_squared(), 0.0001))
}

pub fn Edge.nearest(self, at: Vec2) -> Vec2 { @from.mix(@to, @progress(at)) }

// How far along the edge it crosses the line that `other` is on, from 0 to 1.
pub fn Edge.crossing(self, other: Edge) -> F32? {
  span = other.to - other.from
  (before, after) = (span.cross(@from - other.from), span.cross(@to - other.from))
  if (before < 0) == (after < 0) { none } else { before / (before - after) }
}

pub fn Edge.is_east_of(self, at: Vec2) -> Bool {
  (@from.y <= at.y) != (@to.y <= at.y)
    and ((@to - @from).cross(at - @from) > 0) == (@to.y > @from.y)
}
