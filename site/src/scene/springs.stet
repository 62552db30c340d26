// Warm springs, which glow from below and steam.
import gpu
import graphics as g
import shading {
  Quad, Rgba, Vec2, direction, exp, fract, noise, random, rgb, sin, smoothstep, vec2,
}
import ../play/place
import ../rules/spring { Spring }
import ./needles { ember }
import ./sketch { Sketch, haze, light }

const turquoise = rgb(0, 0.3, 0.25)
const rose = rgb(0.05, 0.025, 0.04)
const gold = rgb(1.3, 0.62, 0.14)

data Well { center: Vec2, radius: F32 }

fn Well.of(spring: Spring) -> Well {
  Well { center: place.of_spot(spring.circle.center), radius: F32(spring.circle.radius) }
}

pub fn draw(edit pass: g.RenderPass, springs: [Spring], time: F32) {
  pass.draw_quads(
    gpu.Buffer.of(springs.map(Well.of)),
    :premultiplied,
    well => Quad.square(well.center, well.radius * 1.7),
    (pixel, well) => well.color_at(pixel.position_2d(), time),
  )
}

fn Well.color_at(self, at: Vec2, time: F32) -> Rgba {
  out = (at - @center).length() / @radius
  churn = noise(at * 0.04 + vec2(time * 0.3, time * -0.2))
  ripples = smoothstep(0.55, 1, sin(out * 21 - time * 2 + churn * 4)) * (0.3 + churn)
  inside = smoothstep(1.04, 0.94, out)
  depths = turquoise.mix(rose, smoothstep(0.15, 0.95, out)) * (0.75 + churn * 0.5)
    + gold * (exp(out * out * -16) * 0.9)
  rim = exp((out - 0.98).abs() * -16) * (0.1 + churn * 0.35)
  warmth = smoothstep(1.7, 0.8, out).powi(2) * (0.02 + ripples * 0.07)
  ((depths + gold * (ripples * 0.22)) * inside + ember * (rim + warmth)).with_alpha(inside * 0.6)
}

pub fn draw_steam(edit sketch: Sketch, springs: [Spring], time: F32) {
  for index, well in springs.map(Well.of) {
    for k in 0..10 {
      chance = random(index * 10 + k)
      life = fract(time * 0.13 + F32(k) * 0.1)
      source = well.center + direction(chance * 40) * (well.radius * 0.5)
      at = source + vec2(sin(life * 5 + chance * 9) * 12 - life * 26, life * -105)
      fade = life * (1 - life) * 4
      sketch.dot(at, well.radius * (0.45 + life * 0.6), haze(rgb(0.75, 0.5, 0.5), fade * 0.1))
      sketch.dot(at.mix(source, 0.4), 3, light(gold * (fade * 2)))
    }
  }
}
