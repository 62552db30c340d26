// Geysers. Each state has a shape of its own: a sleeper snores, one that's
// awake is a spiked crown with a plume, and a capped one is a snowflake.
import gpu
import graphics as g
import math { tau }
import shading {
  Quad, Rgb, Rgba, Vec2, direction, exp, fract, noise, random, rgb, saturate, sin, smoothstep, vec2,
}
import ../play/game { Game }
import ../play/place
import ../play/puff { golden_angle, seconds_in }
import ../rules/geyser { Geyser, round_ticks, sleep_ticks }
import ../rules/ice { Ice }
import ./needles { ember }
import ./sketch { Sketch, fading, flat, haze, light }

const ink = rgb(0.004, 0.008, 0.03)
const slate = rgb(0.04, 0.03, 0.11)
const mint = rgb(0.35, 1.3, 0.95)
const amber = rgb(2.2, 0.75, 0.12)
const foam = rgb(1.5, 1.6, 1.7)

const dial_pieces = 48

// How an uncapped geyser stands. `age` is the seconds since it last changed, and `left` is those
// until it next does.
data Vent { center: Vec2, radius: F32, is_awake: Bool, age: F32, left: F32 }

fn Vent.of(geyser: Geyser, now: Int) -> Vent {
  is_awake = geyser.is_awake(now)
  (from, to) = if is_awake { (sleep_ticks, round_ticks) } else { (0, sleep_ticks) }
  Vent {
    center: place.of_spot(geyser.circle.center),
    radius: F32(geyser.circle.radius),
    is_awake,
    age: seconds_in(geyser.phase(now) - from),
    left: seconds_in(to - geyser.phase(now)),
  }
}

fn vents(ice: Ice) -> List<Vent> {
  ice.geysers.filter(geyser => not geyser.is_capped()).map(geyser => Vent.of(geyser, ice.now))
}

// ## Under the ice

pub fn draw(edit pass: g.RenderPass, ice: Ice, time: F32) {
  pass.draw_quads(
    gpu.Buffer.of(vents(ice)),
    :premultiplied,
    vent => Quad.square(vent.center, vent.radius * 1.05),
    (pixel, vent) => vent.color_at(pixel.position_2d(), time),
  )
}

fn Vent.color_at(self, at: Vec2, time: F32) -> Rgba {
  out = (at - @center).length() / @radius
  churn = noise(at * 0.07 + vec2(time * 1.3, time * -0.9))
  boil = smoothstep(0.2, 1, sin(out * 15 - time * 9 + churn * 5))
  heat: F32 = if @is_awake { 1 } else { exp(@age * -7) }
  hot = ember * (0.07 + boil * 0.13) + amber * (exp(out * out * -7) * 0.6)
  (slate * (0.25 + out * out)).mix(hot, heat).with_alpha(0.8) * smoothstep(1.02, 0.97, out)
}

// ## Over it

pub fn draw_signs(edit sketch: Sketch, game: Game) {
  for vent in vents(game.lake.ice) {
    if vent.is_awake { vent.draw_crown(edit sketch) } else { vent.draw_sleeper(edit sketch) }
  }

  for geyser in game.lake.ice.geysers {
    if not geyser.is_capped() { continue }
    at = place.of_spot(geyser.circle.center)
    capping =
      game.journal.happenings.first_where(recent => recent.kind == :capped and recent.at == at)
    draw_seal(edit sketch, at, capping.map(recent => swell(game.time() - recent.time)) else 1)
  }
}

pub fn draw_dials(edit sketch: Sketch, ice: Ice) {
  for vent in vents(ice) { vent.draw_dial(edit sketch) }
}

// A ring on the circle's edge runs down clockwise from the top, and is gone as the geyser changes.
fn Vent.draw_dial(self, edit sketch: Sketch) {
  color = if @is_awake { amber } else { mint }
  @draw_arc(edit sketch, 0, 0.8, color * 0.25)
  sketch.outlined(ink, (edit inner) => @draw_arc(edit inner, @age / (@age + @left), 2.8, color))
}

// The arc runs from a share of the way round to the top.
fn Vent.draw_arc(self, edit sketch: Sketch, from: F32, width: F32, color: Rgb) {
  var last = @on_rim(from)
  for k in 1..=dial_pieces {
    turn = F32(k) / F32(dial_pieces)
    if turn <= from { continue }
    sketch.stroke(last, width, @on_rim(turn), width, flat(color))
    last = @on_rim(turn)
  }
}

fn Vent.on_rim(self, turn: F32) -> Vec2 { @center + direction((turn - 0.25) * tau) * @radius }

fn Vent.draw_sleeper(self, edit sketch: Sketch) {
  if @left <= 1 { return @draw_bubbles(edit sketch) }
  for k in 0..2 {
    size = (7 + F32(k) * 4) * saturate(@age * 4)
    at = @center + vec2(-14, 8) + vec2(25, -15) * F32(k) + vec2(0, sin(@age * 2.5 + F32(k)) * 2)
    corners =
      [vec2(-0.8, -1), vec2(0.8, -1), vec2(-0.8, 1), vec2(0.8, 1)].map(corner => at + corner * size)
    sketch.outlined(ink, (edit inner) => {
      for j in 1..corners.size {
        inner.stroke(corners[j - 1], 1.9, corners[j], 1.9, flat(mint * 0.7))
      }
    })
  }
}

fn Vent.draw_bubbles(self, edit sketch: Sketch) {
  sketch.dot(@center, @radius, light(amber * ((1 - @left) * 0.25)))
  for k in 0..14 {
    life = fract(@age * 2.2 + random(k))
    at = @center
      + direction(F32(k) * golden_angle) * ((F32(k) / 14).sqrt() * @radius * 0.75)
      - vec2(0, life * 7)
    size = 2.5 + life * (2 + @radius * 0.06)
    sketch.dot(at, size, flat(foam * 0.7))
    sketch.dot(at + vec2(-0.3, 0.4), size - 2, flat(slate * 2))
  }
}

fn Vent.draw_crown(self, edit sketch: Sketch) {
  for k in 0..12 {
    way = direction(F32(k) * tau / 12) * @radius
    reach = (0.8 + sin(@age * 13 + F32(k) * golden_angle) * 0.1) * saturate(0.5 + @age * 5)
    (root, across) = (@center + way * 0.3, way.perpendicular() * 0.08)
    sketch.triangle(@center + way * reach, root - across, root + across, fading(amber, foam))
  }
}

// A new seal springs out to more than its size, and settles.
fn swell(age: F32) -> F32 { 1 - exp(age * -3) * (age * 9).cos() }

fn draw_seal(edit sketch: Sketch, at: Vec2, size: F32) {
  sketch.dot(at, 60 * size, light(amber * 0.35))
  sketch.outlined(ink, (edit inner) => {
    for k in 0..6 {
      way = direction((F32(k) + 0.5) * tau / 6) * size
      inner.set_frame(at, way, way.perpendicular())
      inner.stroke(vec2(0, 0), 3, vec2(34, 0), 2, flat(foam))
      for aside in [vec2(27, -9), vec2(27, 9)] {
        inner.stroke(vec2(18, 0), 2, aside, 1.6, flat(foam))
      }
    }
  })
}

// ## In the air

pub fn draw_plumes(edit sketch: Sketch, ice: Ice) {
  for vent in vents(ice) {
    if vent.is_awake { vent.draw_plume(edit sketch) }
  }
}

fn Vent.draw_plume(self, edit sketch: Sketch) {
  strength = (1 - exp(@age * -9)) * saturate(@left * 4)
  height = (60 + @radius * 0.6) * strength
  top = @center - vec2(0, height)
  sketch.stroke(@center, 13, top, 26, haze(foam, 0.9 * strength))
  for k in 0..36 {
    life = fract(@age * 0.9 + random(k))
    fling = vec2((random(k + 50) - 0.5) * 0.9 * life, life * (life * 2.6 - 3.4))
    at = @center + fling * height
    sketch.dot(at, 9 + life * 16, haze(foam, 0.3 * (1 - life) * strength))
    sketch.dot(at, 4, light(foam * ((1.2 - life) * strength * 2)))
  }
}
