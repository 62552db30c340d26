// A puff of breath: where its seeds fall, and when.
import shading { Vec2, direction, random, sqrt, vec2 }
import ../rules/geometry { Axis, Line }
import ../rules/lake { Lake }
import ../rules/needle { Needle, ticks_per_second }
import ./place

pub const fewest_seeds = 3
pub const most_seeds = 9
pub const flight_seconds = 0.4

pub fn ticks_in(seconds: F64) -> Int { (seconds * F64(ticks_per_second)).to_int_clamped() }

pub fn seconds_in(ticks: Int) -> F32 { F32(F64(ticks) / F64(ticks_per_second)) }

// `angle` is the way that the dragon blows, in radians.
pub data Aim { at: Vec2, angle: F32, seed_count: Int }

// `lands_at` is a tick of the lake's clock. `puff` counts a night's puffs from 1, and the finale's
// seeds have none.
pub data Seed { line: Line, lands_at: Int, puff: Int? = none }

// Turning by this many radians from one seed to the next spreads any number of them evenly. The
// pictures spread their specks, and stagger their flickers, in the same way.
pub const golden_angle: F32 = 2.4

const seed_spacing: F32 = 26
const stretch = vec2(1.35, 0.8)

// The seeds fall in a spiral, and each lies across the way to its middle, so that their needles
// close round it like the petals of a rose. The rose is stretched along the aim, and each
// `variation` is a little different.
pub fn Aim.seeds(self, puff: Int, variation: Int, now: Int) -> List<Seed> {
  forward = direction(@angle)
  List.filled_by(@seed_count, k => {
    around = F32(k) * golden_angle + random(variation) * 6
    offset = direction(around) * stretch * (sqrt(F32(k) + 0.5) * seed_spacing)
    lean = random(variation * most_seeds + k + 1) - 0.5
    grain = (direction(around + lean).perpendicular() * stretch).rotate(forward)
    Seed {
      line: Line {
        origin: place.nearest_spot(@at + offset.rotate(forward)),
        axis: Axis.nearest(place.angle_of(grain)),
      },
      lands_at: now + ticks_in(flight_seconds + F64(k) * 0.025),
      puff,
    }
  })
}

// The seeds of the needles that a lake has gained.
pub spec fn sprouted_since(earlier: Lake, later: Lake) -> [Seed] {
  require earlier.ice.needles.size <= later.ice.needles.size

  later.ice.needles[earlier.ice.needles.size..].map(seed_of)
}

spec fn seed_of(needle: Needle) -> Seed {
  Seed { line: needle.line, lands_at: needle.born, puff: needle.puff }
}

// Advances a lake, and sows each falling seed at the very tick that it lands. Returns the seeds
// that didn't sprout.
pub fn let_fall(edit lake: Lake, edit falling: List<Seed>, ticks: Size) -> List<Seed> {
  claim lake.ice.now == old lake.ice.now + ticks
  claim lake.carries_on_from(old lake)
  claim lake.ice.full_breath == old lake.ice.full_breath
  claim every seed in falling { seed.lands_at > lake.ice.now }

  // Each seed is still falling, or was a dud, or is one needle that was born as it landed.
  claim is_permutation(old falling, result + sprouted_since(old lake, lake) + falling)

  // A dud is one that the lake refused, at the tick when it landed.
  claim every dud in result {
    any Lake.sow(water, line, _) returned false {
      line == dud.line and water.ice.now == dud.lands_at
    }
  }

  until = lake.ice.now + ticks
  var duds = List<Seed>()
  falling.sort_by(seed => seed.lands_at)
  while falling.first() is some(seed) and seed.lands_at <= until {
    invariant is_permutation(old falling, duds + sprouted_since(old lake, lake) + falling)

    spec sprouted = sprouted_since(old lake, lake)
    lake.advance(seed.lands_at - lake.ice.now)
    prove sprouted_since(old lake, lake) == sprouted
    has_sprouted = lake.sow(seed.line, puff: seed.puff)
    prove sprouted_since(old lake, lake) == if has_sprouted { sprouted + [seed] } else { sprouted }
    if not has_sprouted { duds.push(seed) }
    _ = falling.remove(0)
  }

  spec all_sprouted = sprouted_since(old lake, lake)
  lake.advance(until - lake.ice.now)
  prove sprouted_since(old lake, lake) == all_sprouted
  duds
}
