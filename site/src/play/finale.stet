// Once the fox is home, the dragon takes a second breath, and flies back freezing the whole lake.
import random
import shading { Vec2, sin, vec2 }
import ../rules/geometry { Axis, Line }
import ../rules/lake { Lake }
import ./chart { Chart, grains_per_foot }
import ./place
import ./puff { Seed }

pub const breath = 2500 * grains_per_foot

const seed_spacing = 58
const inches_per_second: F32 = 150
const pause_seconds: F32 = 1.2

// The seeds cover the open water, and land in a wave that spreads from the den.
pub fn seeds(chart: Chart, lake: Lake) -> List<Seed> {
  var rng = random.new(lake.panes.size), found = List<Seed>()
  for y in -700..=700 by seed_spacing {
    for x in -700..=700 by seed_spacing {
      at = vec2(F32(x + rng.between(-18, 18)), F32(y + rng.between(-18, 18)))
      origin = place.nearest_spot(at)
      if not lake.is_open_water(origin.point()) { continue }
      wait = pause_seconds + (at - chart.home).length() / inches_per_second
      axis = axis_round_spring(lake, at) else Axis.deg0.turned(rng.below(Axis.all.size))
      found.push(Seed { line: Line { origin, axis }, lands_at: lake.ice.now + puff.ticks_in(wait) })
    }
  }

  found
}

// Near a spring, needles lie across the way to it, and so fence it in.
fn axis_round_spring(lake: Lake, at: Vec2) -> Axis? {
  near = try lake.ice.springs.first_where(
    spring => place.inches_between(at, place.of_spot(spring.circle.center))
      < spring.circle.radius + 55
  )
  Axis.nearest(place.angle_of((at - place.of_spot(near.circle.center)).perpendicular()))
}

// The dragon weaves from side to side over the front of the wave, where `next` is about to land.
pub fn flight_path(chart: Chart, next: Seed, time: F32) -> Vec2 {
  way = (chart.start - chart.home).normalize_or_zero()
  front = (place.of_spot(next.line.origin) - chart.home).length()
  chart.home + way * front + way.perpendicular() * (sin(time * 2.4) * 130)
}
