// Panes of ice, which freeze from their edges inward and shimmer like a soap film.
import gpu
import graphics as g
import shading {
  Quad, Rgb, Rgba, Vec2, black, direction, exp, fract, noise, random, rgb, saturate, sin,
  smoothstep, vec2,
}
import ../play/edge { Edge }
import ../play/game { Game }
import ../rules/pane { Pane }
import ./lens { Lens }
import ./omens
import ./outline { Sounding }
import ./water

const frost_white = rgb(0.5, 0.68, 0.9)
const omen_tint = rgb(0.018, 0.06, 0.13)
const inches_frozen_per_second: F32 = 54

// A pane's edges are those from `first` up to `end` in a list that they all share, and lie in the
// box from `low` to `high`. `chance` gives each its own colors.
data Glass {
  first: u32,
  end: u32,
  low: Vec2,
  high: Vec2,
  age: F32,
  chance: F32,
  kind: Kind,
  shine: F32 = 0,
}

// A foreseen pane is one that the next puff would make.
type Kind = ancient | new | foreseen

pub fn draw(edit pass: g.RenderPass, game: Game, foreseen: [Pane], lens: Lens) {
  var all_edges = List<Edge>(), glasses = List<Glass>()
  for index, pane in game.lake.panes {
    kind: Kind = if index < game.chart.lake.panes.size { :ancient } else { :new }
    glass = Glass.of(pane, kind, edit all_edges)
    glasses.push(Glass {
      ..glass,
      age: lens.time - game.journal.froze_at[index],
      chance: random(index + game.number * 1000),
      shine: footfall(game, index),
    })
  }

  for pane in foreseen { glasses.push(Glass.of(pane, :foreseen, edit all_edges)) }
  omen = (omen_tint * omens.strength(game)).with_alpha(0)
  edges = gpu.Buffer.of(all_edges)
  pass.draw_quads(
    gpu.Buffer.of(glasses),
    :premultiplied,
    glass => Quad.rectangle(glass.center(), glass.high - glass.low + 2, 0),
    (pixel, glass) => {
      sounding = outline.sound(edges, glass.first, glass.end, pixel.position_2d())
      if sounding.depth < 0 { return none }
      if glass.kind == :foreseen { return omen }
      glass.color_at(pixel.position_2d(), sounding, lens.time)
    },
  )
}

// A pane lights up for a moment when the fox steps onto it.
fn footfall(game: Game, pane: Int) -> F32 {
  step = game.journal.happenings.last_where(recent => recent.kind == :stepped(pane)) else return 0
  smoothstep(1.8, 0, game.time() - step.time) * 1.2
}

fn Glass.of(pane: Pane, kind: Kind, edit all_edges: List<Edge>) -> Glass {
  own = pane.pool.sides().map(Edge.of)
  (low, high) = edge.bounds(own)
  first = u32(all_edges.size)
  all_edges.extend(own)
  Glass { first, end: u32(all_edges.size), low, high, age: 0, chance: 0, kind }
}

fn Glass.center(self) -> Vec2 { @low.mix(@high, 0.5) }

fn Glass.color_at(self, at: Vec2, sounding: Sounding, time: F32) -> Rgba {
  // Noise that's read at the nearest edge makes streaks that run straight in from it.
  ferns = noise(sounding.nearest * 0.45) * 0.6 + noise(sounding.nearest * 0.09) * 0.6
  behind_front = @age * inches_frozen_per_second - sounding.depth * (1.5 - ferns * 0.7)
  frost = exp(-sounding.depth / (0.8 + ferns * ferns * 5))
  surface = if @kind == :ancient { snowy_ice(at) } else { @film_at(at, sounding.depth, time) }
  color = surface.mix(frost_white, frost * 0.42)
    + frost_white * (water.glitter(at, 11, time) * 1.5 + exp(-behind_front.abs() * 0.3) * 1.6)
  (color * (1 + exp(@age * -1.6) * 1.5 + @shine)).with_alpha(
    if @kind == :ancient { 1 } else { 0.7 }
  ) * smoothstep(-2, 1, behind_front)
}

fn snowy_ice(at: Vec2) -> Rgb {
  rgb(0.08, 0.17, 0.33)
    .mix(rgb(0.26, 0.37, 0.58), noise(at * vec2(0.03, 0.07)) * 0.8 + noise(at * 0.3) * 0.2)
}

fn Glass.film_at(self, at: Vec2, depth: F32, time: F32) -> Rgb {
  tilt = direction(@chance * 40)
  thickness = @chance
    + (at - @center()).dot(tilt) * 0.0042
    + noise(at * 0.018 + tilt * 9) * 0.26
    + exp(depth * -0.11) * 0.16
    + sin(time * 0.35 + at.x * 0.004) * 0.09
  sheen = smoothstep(0.9, 1, sin((at.x + at.y * 0.7) * 0.008 - time * 0.55 + @chance * 1.5))
  iridescence(thickness) * (0.2 + 0.28 * exp(depth * -0.09) + sheen * 0.22)
}

// These are the colors that thin ice goes through as it thickens, before it begins again.
const film_colors = [
  rgb(0.03, 0.16, 0.95),
  rgb(0.02, 0.6, 1.15),
  rgb(0.14, 1.1, 0.95),
  rgb(2.1, 1.75, 1.05),
  rgb(1.35, 0.26, 1),
  rgb(0.3, 0.1, 1.05),
]

fn iridescence(thickness: F32) -> Rgb {
  var color = black
  for k, film in film_colors {
    steps_away = (fract(thickness - F32(k) / 6 + 0.5) - 0.5).abs() * 6
    color += film * saturate(1 - steps_away)
  }

  color
}
