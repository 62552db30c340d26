// The fox and her kits, seen from the side. In their frame x points forward, and the ground is
// at 0.
import shading { Vec2, black, direction, fract, mix, rgb, sin, vec2 }
import ../play/fox { Body, Fox }
import ./sketch { Sketch, fading, flat, haze, light, rounded }

const russet = rgb(1.15, 0.2, 0.018)
const cream = rgb(1.25, 1.05, 0.8)
const soot = rgb(0.03, 0.008, 0.008)
const mother_scale: F32 = 1.15
const kit_scale: F32 = 0.68

pub fn draw(edit sketch: Sketch, fox: Fox, time: F32) {
  draw_paw_prints(edit sketch, fox.tracks)
  for kit in fox.lost_kits {
    // A lost kit glows like an ember, so that it's easy to find.
    sketch.dot(
      kit.body.at - vec2(0, 10),
      75,
      light(rgb(1.3, 0.55, 0.1) * (0.14 + sin(time * 2.5) * 0.07)),
    )
  }

  draw_fox(edit sketch, fox.body, mother_scale, time)
  for kit in fox.lost_kits + fox.found_kits {
    draw_fox(edit sketch, kit.body, kit_scale, time * 1.4 + F32(kit.pane))
  }

  sketch.reset_frame()
}

fn draw_paw_prints(edit sketch: Sketch, tracks: [Vec2]) {
  for k in 1..tracks.size {
    aside = (tracks[k] - tracks[k - 1]).normalize_or_zero().perpendicular() * (F32(k % 2) * 3 - 1.5)
    sketch.dot(tracks[k] + aside, 3, haze(rgb(0.02, 0.03, 0.14), 0.8))
  }
}

fn draw_fox(edit sketch: Sketch, body: Body, scale: F32, time: F32) {
  sketch.set_frame(body.at, vec2(body.facing * scale, 0), vec2(0, scale))
  sketch.stroke(vec2(-12, 1), 9, vec2(8, 1), 9, haze(black, 0.75))
  sketch.outlined(soot, (edit figure) => draw_figure(edit figure, body, scale, time))
}

fn draw_figure(edit sketch: Sketch, body: Body, scale: F32, time: F32) {
  gait = body.walked * 0.15 / scale
  bounce = vec2(0, sin(gait * 2) * 0.8)
  hip = (vec2(-9, -14) - bounce).mix(vec2(-4, -6), body.rest)
  chest = (vec2(7, -14) + bounce).mix(vec2(3, -16), body.rest)
  head = (vec2(16, -20) + bounce).mix(vec2(5.5, -27 + sin(time * 1.6) * 0.5), body.rest)

  draw_legs(edit sketch, hip, chest, gait + 3.14, body.rest, 0.5)
  draw_tail(edit sketch, hip, body.rest, sin(time * 2.2) * body.rest + sin(gait) * (1 - body.rest))
  sketch.stroke(hip, mix(5.4, 6.8, body.rest), chest, 5.6, rounded(russet))
  draw_legs(edit sketch, hip, chest, gait, body.rest, 0.9)
  sketch.stroke(chest, 5, head, 4.2, rounded(russet, 0.3))
  sketch.stroke(chest + vec2(3.4, 1), 2.2, head + vec2(1.5, 4), 3.2, flat(cream))

  // A kit's head is large for its size.
  head_scale = mix(scale, mother_scale, 0.35)
  sketch.set_frame(
    body.at + head * vec2(body.facing, 1) * scale,
    vec2(body.facing * head_scale, 0),
    vec2(0, head_scale),
  )
  draw_head(edit sketch, fract(time * 0.27) > 0.96)
}

// The two legs on one side, which swing opposite ways in a trot.
fn draw_legs(edit sketch: Sketch, hip: Vec2, chest: Vec2, gait: F32, rest: F32, shade: F32) {
  swing = direction(gait) * vec2(7, 3.5)
  front_paw = vec2(8 + swing.x, min(swing.y, 0)).mix(vec2(10 - shade * 5, 0), rest)
  back_paw = vec2(-10 - swing.x, min(-swing.y, 0)).mix(vec2(2, 0), rest)
  for (top, paw, bend) in [(chest, front_paw, vec2(0.5, 1)), (hip, back_paw, vec2(-2.5, 2))] {
    knee = top.mix(paw, 0.5) + bend
    sketch.stroke(top + vec2(0, 1), 3, knee, 1.6, fading(russet * shade, russet * (shade * 0.5)))
    sketch.stroke(knee, 1.5, paw, 1.4, fading(russet * (shade * 0.2), soot))
  }
}

fn draw_tail(edit sketch: Sketch, hip: Vec2, rest: F32, wag: F32) {
  root = hip + vec2(-4, mix(-1, 3, rest))
  middle = root + direction(3.1 + rest * 0.15 + wag * 0.12) * 11
  ruff = middle + direction(3.2 + rest * 0.7 + wag * 0.3) * 6
  tip = ruff + direction(3.3 + rest * 1.1 + wag * 0.45) * 8
  sketch.stroke(ruff, 4.4, tip, 0.7, rounded(cream, 0.4))
  sketch.stroke(root, 2, middle, 5.2, rounded(russet))
  sketch.stroke(middle, 5.2, middle.mix(ruff, 0.5), 4.8, rounded(russet))
}

fn draw_head(edit sketch: Sketch, is_blinking: Bool) {
  sketch.triangle(vec2(3.5, -13), vec2(-1, -4), vec2(5, -2.5), fading(soot, russet * 0.7))
  sketch.stroke(vec2(0, 1.6), 4.8, vec2(9.5, 2.8), 1.2, flat(cream))
  sketch.triangle(vec2(-8, 4), vec2(-2, -2), vec2(0, 6), flat(cream))
  sketch.stroke(vec2(-0.5, -1.4), 4.8, vec2(10, 1.6), 1.1, rounded(russet, 0.3))
  sketch.triangle(vec2(-4, -13.5), vec2(-5.4, -1.5), vec2(1.5, -4.5), fading(soot, russet * 1.1))
  sketch.dot(vec2(10.8, 1.7), 1.3, flat(soot))
  eye: F32 = if is_blinking { 0.3 } else { 1 }
  sketch.stroke(vec2(2.6, -1.3), eye, vec2(4, -0.7), eye * 0.7, flat(soot))
}
