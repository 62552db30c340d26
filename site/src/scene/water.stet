// Dark water, and the night sky that's mirrored in it.
import shading { Rgb, Vec2, exp, floor, noise, rgb, sin, smoothstep, vec2 }

const deep = rgb(0.0015, 0.004, 0.014)
const shallow = rgb(0.006, 0.024, 0.05)
const moonlight = rgb(0.75, 0.82, 1)

// `depth` is the distance from the shore, and `aurora` is 1 on an ordinary night.
pub fn color_at(at: Vec2, depth: F32, moon: Vec2, aurora: F32, time: F32) -> Rgb {
  swell = noise(at * vec2(0.012, 0.05) + vec2(time * 0.1, time * 0.3)) - 0.5
  chop = noise(at * vec2(0.03, 0.21) - vec2(time * 0.25, time * 0.7) + swell * 2) - 0.5
  mirrored = at + vec2(chop * 13 + swell * 12, swell * 9)
  sky = northern_lights(mirrored, time) * aurora
    + moon_at(mirrored - moon, chop)
    + moonlight * (glitter(at + vec2(chop, swell) * 3, 34, time) * 0.5)
  body = shallow.mix(deep, smoothstep(0, 110, depth)) * (1 + chop * 0.7 + swell * 0.5)
  body + sky * smoothstep(-10, 70, depth)
}

// Two curtains, each sharp and green along its hem and fading to violet above.
pub fn northern_lights(at: Vec2, time: F32) -> Rgb {
  curtain(at, 130, time) + curtain(vec2(at.x * -0.8 + 700, at.y), -70, time * 0.8) * 0.5
}

fn curtain(at: Vec2, level: F32, time: F32) -> Rgb {
  hem = level + sin(at.x * 0.0042 + time * 0.07) * 85 + sin(at.x * 0.011 - time * 0.13) * 28
  height = hem - at.y
  rays = noise(vec2((at.x + height * 0.25) * 0.035, time * 0.25)) * 0.6 + 0.4
  strength = smoothstep(-22, 14, height) * exp(-max(height, 0) / (40 + rays * 60))
    * (0.55 + 0.45 * sin(at.x * 0.003 + time * 0.11 + 1))
  rgb(0.002, 0.075, 0.045).mix(rgb(0.05, 0.012, 0.11), smoothstep(10, 130, height))
    * (strength * rays)
}

fn moon_at(offset: Vec2, chop: F32) -> Rgb {
  distance = offset.length()
  crescent = smoothstep(25, 22, distance) * smoothstep(19, 23, (offset - vec2(10, -5)).length())
  moonlight * (crescent * 0.7 + exp(distance * -0.022) * (0.035 + chop * 0.04))
}

// Twinkling points that are about `spacing` inches apart, for stars and for frost.
pub fn glitter(at: Vec2, spacing: F32, time: F32) -> F32 {
  cell = (at / spacing).map(floor)
  chance = noise(cell)
  center = (cell + vec2(noise(cell + 57), noise(cell + 131)) * 0.7 + 0.15) * spacing
  twinkle = 0.6 + 0.4 * sin(time * 1.7 + chance * 90)
  exp((at - center).length_squared() * -0.6) * chance.powi(5) * twinkle
}
