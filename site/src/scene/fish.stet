// Shoals of faintly glowing fish, which wander under the water and the ice alike.
import shading { Vec2, direction, random, rgb, sin, vec2 }
import ../play/puff { golden_angle }
import ./sketch { Paint, Sketch, light }

const shoal_count = 3
const fish_per_shoal = 13
const glimmer = rgb(0.012, 0.06, 0.09)

pub fn sketch_of(half_size: Vec2, time: F32) -> Sketch {
  var picture = Sketch()
  for k in 0..shoal_count * fish_per_shoal {
    at = place_of(k, half_size, time)
    forward =
      (place_of(k, half_size, time + 0.2) - at).normalize_or_zero() * (0.7 + random(k + 90) * 0.6)
    picture.set_frame(at, forward, forward.perpendicular())
    flick = sin(time * 6 + F32(k)) * 1.3
    paint = Paint { ..light(glimmer * (1 + sin(time * 0.9 + F32(k)) * 0.6)), blur: 0.3 }
    picture.stroke(vec2(3, 0), 2.2, vec2(-7, flick), 0.6, paint)
    picture.triangle(vec2(-7, flick), vec2(-12, flick * 2 - 2.6), vec2(-12, flick * 2 + 2.6), paint)
  }

  picture
}

// Each fish follows its shoal's looping path, a little late and a little to one side.
fn place_of(k: Int, half_size: Vec2, time: F32) -> Vec2 {
  shoal = F32(k / fish_per_shoal)
  phase = (time - random(k) * 4) * 0.075 + shoal * 2.2
  path = vec2(sin(phase), sin(phase * (1.5 + shoal * 0.3) + shoal + 1)) * half_size * 0.64
  path + direction(F32(k) * golden_angle + time * 0.2) * (random(k + 50) * 30)
}
