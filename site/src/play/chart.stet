// Lays out a night's lake: its shore, a ledge of ice at each end, and a floe for each kit.
import math { tau }
import shading { Vec2, direction, random, sin, vec2 }
import ../rules/circle { Circle }
import ../rules/coast
import ../rules/geometry { Spot, grains_per_inch }
import ../rules/geyser { Geyser }
import ../rules/lake { Lake }
import ../rules/pool { Side }
import ../rules/spring { Spring }
import ./nights { Night }
import ./place

pub const grains_per_foot = 12 * grains_per_inch

const shore_corners = 22
const ledge_depth: F32 = 78

// `start` and `home` are on the two ledges, and `den` is on the bank behind `home`. `half_size`
// reaches from the middle of the lake to a corner of the box around it.
pub data Chart { lake: Lake, half_size: Vec2, start: Vec2, home: Vec2, den: Vec2, kits: List<Vec2> }

// An upright lake has x and y swapped, to suit a window that's taller than it's wide.
pub fn Chart.new(number: nights.Number, is_upright: Bool) -> Chart {
  night = nights.night(number)
  corners = List.filled_by(shore_corners, k => oriented(shore_corner(night, number, k), is_upright))
  kits = night.kits.map(spot => oriented(place.of_spot(spot), is_upright))
  springs =
    night.springs.map(spring => Spring { circle: oriented_circle(spring.circle, is_upright) })
  geysers = night.geysers.map(geyser => Geyser {
    ..geyser,
    circle: oriented_circle(geyser.circle, is_upright),
  })

  near = Ledge { from: corners[shore_corners / 2], to: corners[shore_corners / 2 + 1] }
  far = Ledge { from: corners[0], to: corners[1] }
  floes = near.sides() + far.sides() + kits.flat_map(floe)
  shore = coast.ring(corners.map(place.nearest_spot))
  Chart {
    lake: Lake(shore, floes, springs, night.breath_feet * grains_per_foot, geysers: geysers),
    half_size: oriented(vec2(F32(night.half_length), F32(night.half_width)), is_upright),
    start: near.at(0.5, ledge_depth * 0.5),
    home: far.at(0.5, ledge_depth * 0.5),
    den: far.at(0.5, -58),
    kits,
  }
}

// The ledge or floe that one of the chart's own places is on.
pub fn Chart.pane_at(self, at: Vec2) -> Int {
  @lake.pane_at(place.nearest_spot(at).point())
    else panic("ledges and floes are frozen from the start")
}

pub fn Chart.doorstep(self) -> Vec2 { @den + vec2(0, 14) }

fn oriented(at: Vec2, is_upright: Bool) -> Vec2 {
  if is_upright { vec2(at.y, at.x) } else { at }
}

fn oriented_circle(circle: Circle, is_upright: Bool) -> Circle {
  Circle {
    ..circle,
    center: place.nearest_spot(oriented(place.of_spot(circle.center), is_upright)),
  }
}

// The shore is a squarish oval with bays and headlands, except at the ends where the ledges are.
fn shore_corner(night: Night, number: Int, k: Int) -> Vec2 {
  angle = (F32(k) - 0.5) / F32(shore_corners) * tau
  way = direction(angle)
  squared = (way.x.abs().pow(2.6) + way.y.abs().pow(2.6)).pow(-1.0 / 2.6)
  bays =
    sin(angle * 3 + random(number) * tau) * 0.07 + sin(angle * 7 + random(number + 99) * tau) * 0.06
  way * vec2(F32(night.half_length), F32(night.half_width)) * (squared + bays * way.y.abs())
}

// A shelf of ice that juts out from between two corners of the shore.
data Ledge { from: Vec2, to: Vec2 }

fn Ledge.at(self, along: F32, depth: F32) -> Vec2 {
  @from.mix(@to, along) - (@from + @to).normalize_or_zero() * depth
}

fn Ledge.sides(self) -> List<Side> {
  coast.path(
    [
      @from,
      @at(0.06, ledge_depth * 0.8),
      @at(0.55, ledge_depth * 1.15),
      @at(0.96, ledge_depth * 0.7),
      @to,
    ].map(place.nearest_spot)
  )
}

fn floe(center: Vec2) -> List<Side> {
  twist = center.x + center.y
  coast.ring(
    List.filled_by(5, k => place.nearest_spot(center + direction(F32(k) * tau / 5 + twist) * 42))
  )
}
