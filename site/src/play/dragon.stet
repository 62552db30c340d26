// How the dragon flies. Its head keeps a breath's length from the target, and its body follows.
import math { pi, tau }
import shading { Vec2, direction, exp, modulo, vec2 }
import ./place
import ./reins { Reins }

pub const joint_count = 44
const joint_inches: F32 = 6.2
const breath_inches: F32 = 150
const sharpest_bend: F32 = 0.16

// `joints` runs from the head to the tip of the tail. `stroke` is the angle that the wings have
// reached in their beat.
pub type Dragon {
  pub readonly joints: List<Vec2>,
  pub readonly heading: F32 = 0,
  pub readonly stroke: F32 = 0,
  velocity: Vec2 = vec2(0, 0),
}

pub fn Dragon.new(at: Vec2) -> Dragon {
  Dragon { joints: List.filled_by(joint_count, k => at - vec2(F32(k) * joint_inches, 0)) }
}

pub fn Dragon.mouth(self) -> Vec2 { @joints[0] + direction(@heading) * 32 }

// With no target, the dragon follows `wander`.
pub fn Dragon.step(edit self, reins: Reins, wander: Vec2, seconds: F32) {
  target = reins.target else wander
  toward = target - @joints[0]
  wanted = @station(target, reins.angle) - @joints[0]
  speed = min(wanted.length() * 4, 720)
  @velocity = @velocity.mix(wanted.normalize_or_zero() * speed, 1 - exp(seconds * -9))
  @joints[0] += @velocity * min(seconds, 0.25)
  @heading += turn_between(@heading, place.angle_of(toward)) * (1 - exp(seconds * -8))
  @stroke = modulo(@stroke + seconds * (3 + @velocity.length() * 0.009), tau)
  @trail_body()
}

// Where the head should be. To blow at another angle, it goes round the target and not through it.
fn Dragon.station(self, target: Vec2, angle: F32?) -> Vec2 {
  toward = target - @joints[0]
  bearing = place.angle_of(toward)
  if angle is some(wanted) {
    return target
      - direction(bearing + turn_between(bearing, wanted).clamp(-0.9, 0.9)) * breath_inches
  }

  target - direction(bearing) * toward.length().clamp(breath_inches * 0.7, breath_inches)
}

fn Dragon.trail_body(edit self) {
  var angle = @heading
  for k in 1..joint_count {
    pulled = place.angle_of(@joints[k - 1] - @joints[k])
    angle += turn_between(angle, pulled).clamp(-sharpest_bend, sharpest_bend)
    @joints[k] = @joints[k - 1] - direction(angle) * joint_inches
  }
}

// The shorter way round from one angle to another.
fn turn_between(from: F32, to: F32) -> F32 { modulo(to - from + pi, tau) - pi }
