// The firs, reeds and stones on the bank, and the fox's den. They're drawn from the side, as on an
// old map.
import shading { Camera2d, Vec2, direction, mix, noise, random, rgb, smoothstep, vec2 }
import ../play/chart { Chart }
import ../play/edge { Edge }
import ./sketch { Sketch, fading, flat, haze, light, rounded }

const lamplight = rgb(1.6, 0.62, 0.12)
const snow = rgb(0.3, 0.42, 0.68)
const evergreen = rgb(0.003, 0.022, 0.035)
const bark = rgb(0.075, 0.032, 0.025)
const shadow = rgb(0.008, 0.014, 0.06)
const tree_spacing: F32 = 40
const most_trees_across = 90

pub fn sketch_of(chart: Chart, camera: Camera2d) -> Sketch {
  shore = chart.lake.shore.rim.map(Edge.of)
  var picture = Sketch()
  for k, edge in shore {
    at = edge.from + edge.from.normalize_or_zero() * (24 + random(k) * 12)
    if (at - chart.den).length() < 80 { continue }
    if random(k + 50) < 0.3 {
      draw_stones(edit picture, at, k)
    } else if random(k + 50) < 0.65 {
      draw_reeds(edit picture, at, k)
    }
  }

  for k, at in planting_places(camera) {
    height = 52 + random(k) * 44
    crown = at - vec2(0, height * 0.6)
    room = min(inland(shore, at), inland(shore, crown))
    is_wooded = noise(at * 0.009) + smoothstep(30, 170, room) * 0.5 > 0.42 + random(k + 7) * 0.35
    if room > 36 and is_wooded and (crown - chart.den).length() > 92 {
      draw_fir(edit picture, at, height, room)
    }
  }

  draw_den(edit picture, chart.den)
  picture
}

// A jittered grid over the picture, from back to front.
fn planting_places(camera: Camera2d) -> List<Vec2> {
  columns = (camera.size.x / tree_spacing / 2).to_int_clamped(0, most_trees_across / 2) + 2
  rows = (camera.size.y / tree_spacing / 2).to_int_clamped(0, most_trees_across / 2) + 3
  var places = List<Vec2>()
  for row in -rows..=rows {
    for column in -columns..=columns {
      cell = vec2(F32(column), F32(row))
      places.push((cell + vec2(noise(cell), noise(cell + 40))) * tree_spacing)
    }
  }

  places.sorted_by(at => at.y.to_int_clamped())
}

fn inland(shore: [Edge], at: Vec2) -> F32 {
  if shore.count(edge => edge.is_east_of(at)) % 2 == 1 { return 0 }
  var distance: F32 = 1e6
  for edge in shore { distance = min(distance, (edge.nearest(at) - at).length()) }
  distance
}

// Each tier of branches is dark, with a ragged cap of snow that's brighter on the moon's side.
fn draw_fir(edit picture: Sketch, at: Vec2, height: F32, room: F32) {
  picture.set_frame(at, vec2(height / 100, 0), vec2(0, height / 100))
  lit = snow * (mix(1, 0.25, smoothstep(30, 220, room)) * (0.7 + noise(at) * 0.5))
  picture.stroke(vec2(0, 0), 38, vec2(-42, 20), 12, haze(shadow, 0.75))
  picture.stroke(vec2(0, 0), 3, vec2(0, -20), 3, flat(shadow))
  for tier in 0..5 {
    (top, width) = (vec2(0, -48 - F32(tier) * 13), 29 - F32(tier) * 4.8)
    hem = -10 - F32(tier) * 17.5
    picture.triangle(
      top,
      vec2(-width, hem),
      vec2(width, hem),
      fading(evergreen * 0.4, evergreen * 1.5),
    )
    for bough in -1..=1 {
      tip = vec2(F32(bough) * width * 0.9, hem - 3 - noise(at + F32(tier * 3 + bough)) * 5)
      waist = top.mix(tip, 0.62)
      color = lit * (0.75 + F32(bough) * 0.35)
      picture.triangle(
        top,
        tip,
        vec2(waist.x * 0.4 + width * 0.24, waist.y),
        fading(color * 0.6, color),
      )
      picture.triangle(
        top,
        tip,
        vec2(waist.x * 0.4 - width * 0.24, waist.y),
        fading(color * 0.5, color * 0.8),
      )
    }
  }
}

fn draw_stones(edit picture: Sketch, at: Vec2, seed: Int) {
  picture.reset_frame()
  for k in 0..2 {
    (center, radius) = (at + vec2(F32(k) * 13, F32(k) * 5), 8 - F32(k) * 4 + random(seed + 9) * 2)
    picture.dot(center + vec2(-5, 5), radius * 2.4, haze(shadow, 0.7))
    picture.stroke(
      center - vec2(3, 0),
      radius,
      center + vec2(3, 1),
      radius * 0.85,
      rounded(rgb(0.02, 0.03, 0.07), 1),
    )
    picture.stroke(
      center - vec2(4, radius * 0.55),
      radius * 0.6,
      center + vec2(4, radius * -0.4),
      radius * 0.5,
      rounded(snow),
    )
  }
}

fn draw_reeds(edit picture: Sketch, at: Vec2, seed: Int) {
  picture.reset_frame()
  for k in 0..6 {
    root = at + vec2(F32(k) * 2 - 5, 0)
    tip = root + direction(-1.95 + F32(k) * 0.17) * (14 + random(seed * 6 + k) * 16)
    picture.stroke(root, 0.6, tip, 0.35, flat(rgb(0.03, 0.025, 0.04)))
    picture.stroke(root.mix(tip, 0.8), 1.3, tip, 0.8, fading(rgb(0.1, 0.05, 0.03), snow * 1.4))
  }
}

// A hollow stump under a cap of snow, with a lantern on its one branch.
fn draw_den(edit picture: Sketch, at: Vec2) {
  picture.set_frame(at, vec2(1, 0), vec2(0, 1))
  picture.stroke(vec2(0, 12), 50, vec2(-44, 30), 26, haze(shadow, 0.7))
  picture.dot(vec2(0, 20), 130, light(lamplight * 0.3))
  picture.stroke(vec2(14, -34), 5, vec2(33, -62), 2.4, rounded(bark))
  picture.stroke(vec2(33, -62), 2.4, vec2(50, -65), 1, rounded(bark))
  picture.stroke(vec2(45, -64), 0.5, vec2(45, -55), 0.5, flat(bark))
  picture.stroke(vec2(45, -52), 3.4, vec2(45, -48), 4, flat(lamplight * 5))
  for k in [-3, 3, -2, 2, -1, 1, 0] {
    (x, paint) = (F32(k), rounded(bark * (0.7 + random(k) * 0.6), 0.9))
    picture.stroke(vec2(x * 7.5, 3), 8, vec2(x * 15, 19 - x.abs()), 2, paint)
    picture.stroke(vec2(x * 6, -42), 5.5, vec2(x * 7.5, 3), 7, paint)
  }

  picture.stroke(vec2(0, -11), 13, vec2(0, 4), 17, flat(bark * 0.2))
  picture.stroke(vec2(0, -9), 10.5, vec2(0, 4), 14.5, fading(lamplight * 0.25, lamplight))
  picture.dot(vec2(0, 3), 24, light(lamplight * 1.5))
  for k in -3..=3 {
    x = F32(k) * 7
    picture.triangle(
      vec2(x, -31 + random(k + 20) * 9),
      vec2(x - 2, -42),
      vec2(x + 2, -42),
      flat(snow * 1.6),
    )
  }

  picture.stroke(vec2(-7, -52), 10, vec2(5, -52), 11, rounded(snow * 1.3))
  picture.stroke(vec2(-20, -45), 7, vec2(20, -46), 7.5, rounded(snow * 1.3, 0.4))
}
