// The dragon, seen from above. In each of its frames x points forward, and y out to one side.
import shading { Vec2, black, direction, mix, rgb, sin, smoothstep, vec2 }
import ../play/dragon { Dragon, joint_count }
import ./sketch { Paint, Sketch, fading, flat, haze, light, rounded }

const ink = rgb(0.004, 0.012, 0.05)
const pearl = rgb(0.62, 0.86, 1.1)
const glacier = rgb(0.05, 0.36, 0.8)
const midnight = rgb(0.006, 0.025, 0.16)
const violet = rgb(0.3, 0.16, 0.95)
const breath_light = rgb(0.3, 1.2, 2)
const both_sides: [F32; 2] = [-1, 1]

// `breath` is the share of it that's left, which lights as much of the spine. `depth` is how much
// has been drawn for the next puff.
pub fn draw(edit sketch: Sketch, dragon: Dragon, breath: F32, depth: F32) {
  spine = swaying(dragon)
  for k in 0..joint_count by 2 {
    sketch.dot(spine[k] + vec2(-16, 36), girth(k) * 2 + 9, haze(black, 0.3))
  }

  for side in both_sides { draw_limbs(edit sketch, spine, side, dragon.stroke) }

  draw_body(edit sketch, spine, depth)
  draw_crest(edit sketch, spine, breath)
  draw_head(edit sketch, dragon, depth)
  sketch.reset_frame()
}

// The joints, with a wave that runs down them in time with the wings.
fn swaying(dragon: Dragon) -> List<Vec2> {
  List.filled_by(joint_count, k => {
    sway = sin(F32(k) * 0.23 - dragon.stroke) * smoothstep(0, 34, F32(k)) * 13
    dragon.joints[k] + forward_at(dragon.joints, k).perpendicular() * sway
  })
}

fn forward_at(spine: [Vec2], k: Int) -> Vec2 {
  (spine[max(k, 1) - 1] - spine[max(k, 1)]).normalize_or_zero()
}

fn girth(k: Int) -> F32 {
  (6.5 + smoothstep(2, 11, F32(k)) * 5) * mix(1, 0.13, smoothstep(11, 46, F32(k)))
}

fn face_along(edit sketch: Sketch, spine: [Vec2], k: Int, side: F32) {
  forward = forward_at(spine, k)
  sketch.set_frame(spine[k], forward, forward.perpendicular() * side)
}

fn draw_limbs(edit sketch: Sketch, spine: [Vec2], side: F32, stroke: F32) {
  face_along(edit sketch, spine, 22, side)
  (knee, foot) = (vec2(3, 18), vec2(-13, 20 + sin(stroke) * 2))
  sketch.stroke(vec2(0, 5), 6, knee, 3, rounded(glacier))
  sketch.stroke(knee, 3, foot, 2, rounded(glacier))
  for toe in -1..=1 {
    sketch.stroke(foot, 1.3, foot + vec2(-8, F32(toe) * 4), 0.3, flat(pearl))
  }

  face_along(edit sketch, spine, joint_count - 2, side)
  sketch.triangle(vec2(-20, 17), vec2(14, 0), vec2(-4, 0), fading(pearl, violet))
  sketch.triangle(vec2(-38, 0), vec2(-12, 5), vec2(2, -0.5), fading(pearl * 1.5, glacier))

  face_along(edit sketch, spine, 10, side)
  draw_wing(edit sketch, stroke)
}

// The wing is made of shards of thin ice, which fan out between its fingers.
fn draw_wing(edit sketch: Sketch, stroke: F32) {
  spread = 0.82 + sin(stroke) * 0.18
  (elbow, wrist) = (vec2(-2, 26 * spread), vec2(24 + sin(stroke + 1) * 7, 52 * spread))
  tips = List.filled_by(4, k => {
    finger = direction(1.8 + F32(k) * 0.44 - sin(stroke - 0.7) * 0.14) * (78 - F32(k) * 5)
    wrist + finger * vec2(1, spread)
  }) + [vec2(-44, 5)]

  inner = midnight.opaque() * 0.92
  sketch.triangle(wrist, vec2(0, 6), tips[4], Paint { start: inner, end: glacier.opaque() * 0.8 })
  for k in 0..4 {
    notch = tips[k].mix(tips[k + 1], 0.5).mix(wrist, 0.24)
    sketch.triangle(wrist, tips[k], notch, Paint {
      start: inner,
      end: (glacier * 1.3).opaque() * 0.82,
    })

    sketch.triangle(wrist, notch, tips[k + 1], Paint {
      start: inner,
      end: (violet * 0.5).opaque() * 0.82,
    })
  }

  for tip in tips[..4] { sketch.stroke(wrist, 1.6, tip, 0.4, flat(pearl)) }
  sketch.stroke(vec2(2, 5), 4.5, elbow, 3, rounded(pearl))
  sketch.stroke(elbow, 3, wrist, 2.4, rounded(pearl))
  sketch.stroke(wrist, 2.2, wrist + vec2(11, 2), 0.3, flat(pearl))
}

// The scales overlap from the tail forward, and the chest swells as the breath is drawn.
fn draw_body(edit sketch: Sketch, spine: [Vec2], depth: F32) {
  sketch.reset_frame()
  radii = List.filled_by(
    joint_count,
    k => girth(k) * (1 + depth * 0.35 * smoothstep(9, 0, (F32(k) - 8).abs())),
  )
  for k in 1..joint_count {
    sketch.stroke(spine[k], radii[k] + 1.4, spine[k - 1], radii[k - 1] + 1.4, flat(ink))
  }

  for k in reverse 1..joint_count {
    color = pearl.mix(glacier, 0.25 + F32(k) / 70 + F32(k % 2) * 0.12)
    sketch.stroke(spine[k], radii[k], spine[k - 1], radii[k - 1], rounded(color, 0.85))
  }

  sketch.stroke(spine[9], 34, spine[2], 20, light(breath_light * (depth * 0.7)))
}

fn draw_crest(edit sketch: Sketch, spine: [Vec2], breath: F32) {
  for k in 3..joint_count by 2 {
    is_lit = F32(k - 3) < breath * F32(joint_count - 3)
    face_along(edit sketch, spine, k, 1)
    width = girth(k) * 0.25 + 1
    paint = if is_lit {
      fading(breath_light * 2.5, breath_light * 0.5)
    } else {
      fading(violet * 0.2, ink)
    }

    sketch.triangle(vec2(-9, 0), vec2(2, width), vec2(2, -width), paint)
  }
}

fn draw_head(edit sketch: Sketch, dragon: Dragon, depth: F32) {
  forward = direction(dragon.heading) * 1.15
  for side in both_sides {
    sketch.set_frame(dragon.joints[0], forward, forward.perpendicular() * side)
    draw_whisker(edit sketch, dragon.stroke + side)
    sketch.triangle(vec2(-13, 21), vec2(7, 7), vec2(-2, 4), fading(pearl, violet))
    sketch.triangle(vec2(-2, 18), vec2(11, 5), vec2(3, 5), fading(pearl, glacier))
  }

  sketch.stroke(vec2(3, 0), 11, vec2(24, 0), 5.8, flat(ink))
  sketch.stroke(vec2(3, 0), 9.8, vec2(24, 0), 4.6, rounded(pearl, 0.8))
  sketch.triangle(vec2(19, 0), vec2(-2, 2.6), vec2(-2, -2.6), fading(pearl, glacier))
  for side in both_sides {
    sketch.set_frame(dragon.joints[0], forward, forward.perpendicular() * side)
    draw_horn_and_eye(edit sketch)
  }

  sketch.dot(vec2(30, 0), 8 + depth * 20, light(breath_light * (depth * 1.6)))
}

fn draw_horn_and_eye(edit sketch: Sketch) {
  ivory = rgb(1.5, 1.3, 0.9)
  sketch.stroke(vec2(-1, 5), 2.6, vec2(-15, 10), 1.9, rounded(ivory))
  sketch.stroke(vec2(-15, 10), 1.9, vec2(-31, 9), 0.4, rounded(ivory))
  sketch.stroke(vec2(7, 6.2), 2.7, vec2(13, 4.2), 1.2, flat(ink))
  sketch.stroke(vec2(8, 6), 1.5, vec2(11.5, 4.8), 0.7, flat(rgb(3, 1.7, 0.3)))
  sketch.dot(vec2(25, 2.1), 0.9, flat(ink))
}

fn draw_whisker(edit sketch: Sketch, phase: F32) {
  var at = vec2(23, 4)
  for k in 0..9 {
    next = at + direction(1.2 + F32(k) * 0.2 + sin(phase - F32(k) * 0.7) * 0.35) * 5.5
    sketch.stroke(at, 0.45, next, 0.4, flat(pearl))
    at = next
  }
}
