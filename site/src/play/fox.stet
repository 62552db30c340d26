// The fox, who gathers her kits and then goes home. Until she can, she waits as near as she can
// get.
import shading { Vec2, saturate, sign, vec2 }
import ../rules/floor { Floor }
import ../rules/pane { Pane, share_an_edge }
import ../rules/trail { Trail }
import ./chart { Chart }
import ./footing
import ./place

const inches_per_second: F32 = 105
const slowest_trot: F32 = 12
const track_inches: F32 = 7
const inches_between_kits: F32 = 38

// `facing` is 1 for east and -1 for west. `walked` is in inches, and `rest` goes from 0 when
// trotting to 1 when sitting. `waypoints` are the places that it has yet to walk to, in turn.
pub data Body {
  at: Vec2,
  facing: F32 = 1,
  walked: F32 = 0,
  rest: F32 = 1,
  waypoints: List<Vec2> = [],
}

fn Body.walk(edit self, speed: F32, seconds: F32) {
  goal = @waypoints.first() else @at
  way = goal - @at
  stride = min(way.length(), speed * seconds)
  @at = if stride < way.length() { @at + way.normalize_or_zero() * stride } else { goal }
  @walked += stride
  is_trotting = way.length() > 1 and speed > slowest_trot
  @rest = saturate(@rest + seconds * if is_trotting { -7 } else { 2.5 })
  if way.x.abs() > max(2, way.y.abs() * 0.3) { @facing = sign(way.x) }
  if @waypoints.first() == @at { _ = @waypoints.remove(0) }
}

pub data Kit { body: Body, pane: Int }

pub type Errand = walking | waiting | going_in | home

// `tracks` are her paw prints.
pub type Fox {
  pub readonly body: Body,
  pub readonly errand: Errand = :walking,
  pub readonly trail: Trail,
  pub readonly lost_kits: List<Kit>,
  pub readonly found_kits: List<Kit> = [],
  pub readonly tracks: List<Vec2>,
  floor: Floor = Floor(),
}

pub fn Fox.new(chart: Chart) -> Fox {
  claim result.trail.lies_on(chart.lake.panes)

  Fox {
    body: Body { at: chart.start },
    lost_kits: chart.kits.map(at => Kit {
      body: Body { at: at + vec2(0, 8), facing: -1 },
      pane: chart.pane_at(at),
    }),
    tracks: [chart.start],
    trail: Trail(chart.lake.panes, chart.pane_at(chart.start)),
  }
}

// The position in the lake's list of the pane that she's on, or is about to step onto.
pub fn Fox.pane(self) -> Int { @trail.here().position }

// Whether she's on the pane that she was, or on one that shares an edge with it.
pub spec fn Fox.is_a_step_from(self, earlier: Fox, panes: [Pane]) -> Bool {
  (from, to) = (earlier.pane(), @pane())
  0 <= from < panes.size
    and 0 <= to < panes.size
    and (from == to or share_an_edge(panes[from], panes[to]))
}

// Where she wants to be next: with the first lost kit on her way, or else at home.
pub fn Fox.goal(self, chart: Chart) -> Vec2 {
  @lost_kits.map(kit => kit.body.at).min_by(at => place.inches_between(at, chart.start))
    else chart.home
}

pub fn Fox.step(edit self, panes: [Pane], chart: Chart, seconds: F32) {
  claim (old @trail.footholds).is_prefix_of(@trail.footholds)
  claim @trail.footholds.size <= old @trail.footholds.size + 1
  claim @trail == old @trail or panes.get(@pane()) == @trail.here().pane
  claim if old @errand == :home { @errand == :home }

  if @floor.update(panes) and @errand == :waiting { @errand = :walking }
  if @body.waypoints.is_empty() {
    if @errand == :going_in { @errand = :home }
    if @errand == :walking { @choose_way(panes, chart) }
  }

  @body.walk(inches_per_second, seconds)
  if (@body.at - @tracks[@tracks.size - 1]).length() >= track_inches { @tracks.push(@body.at) }
  @lead_kits(seconds)
}

fn Fox.choose_way(edit self, panes: [Pane], chart: Chart) {
  steps = @floor.first_steps(@pane())
  next = steps.get(@destination(steps.keys(), panes, chart))
    else panic("she only picks a pane that she can reach")
  here = panes[@pane()].pool
  if next != @pane() {
    edge = @trail.step_to(panes, next) else panic("the floor only joins panes that share an edge")
    @set_out(footing.way_across(here, @body.at, place.middle_of(edge)))
  } else if @body.at != footing.seat(here) {
    @set_out(footing.way_across(here, @body.at, footing.seat(here)))
  } else {
    @arrive(chart)
  }
}

// The kits take the very same way that she does, so they're as safe on it as she is.
fn Fox.set_out(edit self, way: [Vec2]) {
  @body.waypoints.extend(way)
  for edit kit in @found_kits { kit.body.waypoints.extend(way) }
}

fn Fox.destination(self, reachable: [Int], panes: [Pane], chart: Chart) -> Int {
  wanted: List<Int> = if @lost_kits.is_empty() {
    [chart.pane_at(chart.home)]
  } else {
    @lost_kits.map(kit => kit.pane)
  }

  if reachable.first_where(pane => wanted.has(pane)) is some(pane) { return pane }
  goal = @goal(chart)
  reachable.min_by(pane => place.inches_between(place.center_of(panes[pane].pool), goal))
    else @pane()
}

fn Fox.arrive(edit self, chart: Chart) {
  if @lost_kits.find_where(kit => kit.pane == @pane()) is some(index) {
    @gather(@lost_kits.remove(index))
  } else if @lost_kits.is_empty() and @pane() == chart.pane_at(chart.home) {
    @go_in(chart.doorstep())
  } else {
    @errand = :waiting
    @body.facing = if @goal(chart).x < @body.at.x { -1 } else { 1 }
  }
}

// From here on, her `walked` less the kit's is how far behind her it is.
fn Fox.gather(edit self, take kit: Kit) {
  kit.body.walked = @body.walked - (@body.at - kit.body.at).length()
  kit.body.waypoints = [@body.at]
  @found_kits.push(kit)
}

fn Fox.go_in(edit self, doorstep: Vec2) {
  @errand = :going_in
  @set_out([doorstep])
  for place_in_line, edit kit in @found_kits {
    kit.body.waypoints.push(doorstep + vec2(F32(place_in_line) * 24 - 26, 15))
  }
}

fn Fox.lead_kits(edit self, seconds: F32) {
  top_speed = inches_per_second * 1.3
  for place_in_line, edit kit in @found_kits {
    lag = @body.walked - kit.body.walked - F32(place_in_line + 1) * inches_between_kits
    speed = if @errand == :home { top_speed } else { (lag * 12).clamp(0, top_speed) }
    kit.body.walk(speed, seconds)
  }
}
