// The way across one pane. Most panes are convex, so it's straight, but a few bend round water.
import shading { Vec2 }
import ../rules/pool { Pool }
import ./edge { Edge }
import ./place

// The places to walk to in turn, of which the last is `to`. Any others are corners of the pane.
pub fn way_across(pool: Pool, from: Vec2, to: Vec2) -> List<Vec2> {
  edges = pool.sides().map(Edge.of)
  var unvisited = edges.map(edge => edge.from), ways = Deque<List<Vec2>>()
  ways.push_back([])
  while ways.pop_front() is some(way) {
    here = way.last() else from
    if stays_on(edges, here, to) { return way + [to] }
    for corner in unvisited {
      if stays_on(edges, here, corner) { ways.push_back(way + [corner]) }
    }

    unvisited.retain(corner => not stays_on(edges, here, corner))
  }

  panic("both ends of a way are on the pane")
}

// Where to sit on a pane. That's its middle, unless the pane bends round that.
pub fn seat(pool: Pool) -> Vec2 {
  (edges, center) = (pool.sides().map(Edge.of), place.center_of(pool))
  if is_on(edges, center) { center } else { edges[0].from }
}

const samples = 32

fn stays_on(edges: [Edge], from: Vec2, to: Vec2) -> Bool {
  samples.all_below(k => is_on(edges, from.mix(to, F32(k) / F32(samples))))
}

fn is_on(edges: [Edge], at: Vec2) -> Bool {
  edges.count(edge => edge.is_east_of(at)) % 2 == 1
    or edges.any(edge => (edge.nearest(at) - at).length() < 0.5)
}
