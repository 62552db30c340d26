// Finds the pools that needles enclose, by walking along the ice and always taking the sharpest
// right turn.
import ./geometry { Axis, Point, meeting }
import ./needle { End, Needle }
import ./pool { Pool, Side, goes_round, signed_area }

const heading_count = 2 * Axis.all.size

// The pools come smallest first, going by their rims.
pub fn find_pools(needles: [Needle]) -> List<Pool> {
  var pools = List<Pool>(), islands = List<List<Side>>()
  standing = needles.filter(needle => needle.is_standing())
  for outline in take outlines(sides_between_joints(standing)) {
    area = signed_area(outline)
    if area > 0 { pools.push(Pool { rim: outline }) } else if area < 0 { islands.push(outline) }
  }

  // An island belongs to the smallest pool whose rim goes round it.
  pools.sort_by(pool => pool.area())
  for island in islands {
    if pools.find_where(pool => surrounds(pool.rim, island[0].start())) is some(index) {
      pools[index].islands.push(island)
    }
  }

  pools
}

fn surrounds(rim: [Side], corner: Point) -> Bool {
  goes_round(rim, corner) and rim.all(side => side.start() != corner)
}

// Cuts the needles wherever they touch, and gives each piece in both directions. A loose end
// encloses nothing, so it's left out.
fn sides_between_joints(needles: [Needle]) -> List<Side> {
  var sides = List<Side>()
  for index, needle in needles {
    cuts = joints(needles, index)
    for k in 1..cuts.size {
      side = Side { line: needle.line, from: cuts[k - 1], to: cuts[k] }
      if side.from != side.to { sides.extend([side, side.reversed()]) }
    }
  }

  sides
}

// How far along one needle the others touch it, in order.
fn joints(needles: [Needle], index: Int) -> List<Int> {
  needle = needles[index]
  var found = List<Int>()
  for j, other in needles {
    if j == index { continue }
    match meeting(needle.line, other.line) {
      :crossing(own, theirs) => if needle.covers(own) and other.covers(theirs) { found.push(own) }
      :same(offset) => for end in End.all {
        if other.covers(needle.along(end) - offset) { found.push(needle.along(end)) }
        if needle.covers(other.along(end) + offset) { found.push(other.along(end) + offset) }
      }
      :apart => {}
    }
  }

  found.sort()
  found
}

// Joins the sides into closed outlines. Two needles that meet head on may overlap by a grain, and
// then only the first one's piece is kept.
fn outlines(sides: [Side]) -> List<List<Side>> {
  var leaving = Map<Point, List<Int>>(), is_used = List.filled(sides.size, false)
  for index, side in sides {
    edit ways = leaving.get_or_insert(side.start(), [])
    is_used[index] = ways.any(way => heading(sides[way]) == heading(side))
    if not is_used[index] { ways.push(index) }
  }

  var found = List<List<Side>>()
  for first in 0..sides.size {
    var outline = List<Side>(), index = first
    while not is_used[index] {
      is_used[index] = true
      side = sides[index]
      outline.push(side)
      index = leaving.get(side.end())?.max_by(way => turn(side, sides[way]))
        else panic("every side has its reverse")
    }

    if not outline.is_empty() { found.push(outline) }
  }

  found
}

fn heading(side: Side) -> Int {
  Int(side.line.axis) + if side.to > side.from { 0 } else { heading_count / 2 }
}

// This is 0 for turning back, and greatest for the sharpest turn to the right.
fn turn(from: Side, to: Side) -> Int {
  (heading(to) - heading(from.reversed())).floor_mod(heading_count)
}
