// Small things that come and go: breath on the air, sparks, ripples and snow. They have no state,
// since the time alone says where each one is.
import math { tau }
import shading { Camera2d, Rgb, Vec2, direction, exp, fract, random, rgb, saturate, sin, vec2 }
import ../play/game { Game }
import ../play/happening { Happening }
import ../play/place
import ../play/puff { flight_seconds, golden_angle, seconds_in }
import ../rules/needle { End }
import ./needles { ember, ice_blue }
import ./sketch { Paint, Sketch, haze, light }

const starlight = rgb(1.2, 1.8, 2.6)
const joy = rgb(2.6, 1.3, 0.35)

pub fn draw(edit sketch: Sketch, game: Game) {
  for needle in game.lake.ice.needles {
    for end in End.all {
      if needle.tip(end).fate != :growing { continue }
      at = place.of_point(needle.point(end))
      draw_star(edit sketch, at, 8 + sin(at.x * 0.3 + at.y * 0.2) * 2, starlight)
    }
  }

  draw_falling_seeds(edit sketch, game)
  for recent in game.journal.happenings {
    draw_happening(edit sketch, recent, game.time() - recent.time)
  }
}

fn draw_falling_seeds(edit sketch: Sketch, game: Game) {
  for seed in game.falling {
    to_go = seconds_in(seed.lands_at - game.lake.ice.now) / F32(flight_seconds)
    if to_go > 1 { continue }
    at = place.of_spot(seed.line.origin).mix(game.dragon.mouth(), to_go * to_go)
    sketch.stroke(at.mix(game.dragon.mouth(), 0.4 * to_go), 1, at, 6, light(ice_blue * 2))
    draw_star(edit sketch, at, 7, starlight)
  }
}

fn draw_happening(edit sketch: Sketch, recent: Happening, age: F32) {
  at = recent.at
  match recent.kind {
    :puffed(mouth) => draw_breath(edit sketch, mouth, at, age)
    :took_back => draw_burst(edit sketch, at, 24, ice_blue, age * 3)
    :vanished(end) => draw_shimmer(edit sketch, at, end, age)
    :struck => if age < 0.5 { draw_star(edit sketch, at, 17 * (1 - age * 2), starlight) }
    :fizzled => draw_burst(edit sketch, at, 14, ice_blue, age * 2.5)
    :melted => draw_burst(edit sketch, at, 42, ember * 2, age * 1.4)
    :erupted => draw_burst(edit sketch, at, 90, ember * 2, age * 2)
    :capped => draw_burst(edit sketch, at, 130, joy, age)
    :found_kit => draw_burst(edit sketch, at, 80, joy, age)
    :got_home => draw_burst(edit sketch, at, 150, joy, age)
    :froze(_) | :stepped(_) => {}
  }
}

// A snow crystal, with six points.
fn draw_star(edit sketch: Sketch, at: Vec2, radius: F32, color: Rgb) {
  sketch.dot(at, radius * 1.2, light(color * 0.7))
  ray = Paint { start: color.with_alpha(0), end: (color * 0.05).with_alpha(0) }
  for k in 0..6 {
    sketch.stroke(
      at,
      radius * 0.07,
      at + direction(F32(k) * tau / 6 + at.x * 0.02) * radius,
      0.05,
      ray,
    )
  }
}

fn draw_breath(edit sketch: Sketch, mouth: Vec2, target: Vec2, age: F32) {
  for k in 0..36 {
    own_age = age - F32(k) * 0.011
    if own_age < 0 { continue }
    flown = 1 - exp(own_age * -4.5)
    fade = saturate(1 - own_age / 1.3).powi(2)
    goal = target + direction(F32(k) * golden_angle + own_age) * (random(k) * 75)
    sketch.dot(
      mouth.mix(goal, flown),
      7 + flown * 42,
      light(ice_blue * (fade * (0.5 - flown * 0.42))),
    )
    sketch.dot(mouth.mix(goal, flown * (0.7 + random(k + 40) * 0.6)), 2.6, light(starlight * fade))
  }
}

// Specks twinkle out along the line where a needle was.
fn draw_shimmer(edit sketch: Sketch, from: Vec2, to: Vec2, age: F32) {
  fade = saturate(1 - age / 0.7)
  if fade == 0 { return }
  count = 1 + place.inches_between(from, to) / 16
  for k in 0..count {
    at = from.mix(to, (F32(k) + 0.5) / F32(count)) + direction(F32(k) * golden_angle) * (age * 14)
    draw_star(edit sketch, at, (7 + sin(age * 30 + F32(k) * golden_angle) * 2.5) * fade, starlight)
  }
}

fn draw_burst(edit sketch: Sketch, at: Vec2, radius: F32, color: Rgb, age: F32) {
  fade = saturate(1 - age / happening.seconds_kept)
  if fade == 0 { return }
  for k in 0..14 {
    out = direction(F32(k) * golden_angle)
      * (radius * (0.35 + random(k) * 0.65) * (1 - exp(age * -3)))
    draw_star(edit sketch, at + out - vec2(0, age * 10), (2 + radius * 0.06) * fade, color)
  }
}

// Nearer flakes are larger and fainter, and fall faster.
pub fn draw_snow(edit sketch: Sketch, camera: Camera2d, time: F32) {
  for k in 0..170 {
    nearness = random(k).powi(3)
    drift = vec2(-0.004 - nearness * 0.01, 0.016 + nearness * 0.05) * time
    sway = vec2(sin(time * 0.8 + F32(k)) * 9, 0)
    within = (vec2(random(k + 200), random(k + 400)) + drift).map(fract) * 1.04 - 0.02
    sketch.dot(
      camera.top_left + within * camera.size + sway,
      2.4 + nearness * 5,
      haze(rgb(0.7, 0.82, 1.1), 0.55 - nearness * 0.3),
    )
  }
}
