// The way across one pane. Most panes are convex, so it's straight, but a few bend round water.
import shading { Vec2 }
import ../rules/pool { Pool }
import ./edge { Edge }
import ./place

// The places to walk to in turn, of which the last is `to`. Any others are corners of the pane.
pub fn way_across(pool: Pool, from: Vec2, to: Vec2) -> List<Vec2> {
  edges = pool.sides().map(Edge.of)
  var unvisited = edges.map(edge => edge.from), ways = Deque<List<Vec2>>()
  ways.push_back([])
  while ways.pop_front() is some(way) {
    here = way.last() else from
    if stays_on(edges, here, to) { return way + [to] }
    for corner in unvisited {
      if stays_on(edges, here, corner) { ways.push_back(way + [corner]) }
    }

    unvisited.retain(corner => not stays_on(edges, here, corner))
  }

  panic("both ends of a way are on the pane")
}

// Where to sit on a pane. That's its middle, unless the pane bends round that.
pub fn seat(pool: Pool) -> Vec2 {
  (edges, center) = (pool.sides().map(Edge.of), place.center_of(pool))
  if is_inside(edges, center) { center } else { edges[0].from }
}

// A walk can only leave the pane where it crosses a side or passes a corner. So one point speaks
// for each stretch between those.
fn stays_on(edges: [Edge], from: Vec2, to: Vec2) -> Bool {
  walk = Edge { from, to }
  var cuts: List<F32> = [0, 1]
  for edge in edges {
    cuts.push(walk.progress(edge.from))
    if walk.crossing(edge) is some(progress) { cuts.push(progress) }
  }

  cuts.sort_with((a, b) => a < b)
  (cuts.size - 1).all_below(k => is_on(edges, from.mix(to, (cuts[k] + cuts[k + 1]) / 2)))
}

// This many inches are allowed for rounding, so that she can walk along a side.
const leeway: F32 = 0.01

fn is_on(edges: [Edge], at: Vec2) -> Bool {
  is_inside(edges, at) or edges.any(edge => (edge.nearest(at) - at).length() < leeway)
}

fn is_inside(edges: [Edge], at: Vec2) -> Bool { edges.count(edge => edge.is_east_of(at)) % 2 == 1 }
