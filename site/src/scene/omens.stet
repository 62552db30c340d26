// Shows where the next puff's seeds would fall, and how far their needles would get.
import shading { Rgb, Vec2, modulo }
import ../play/forecast { Forecast }
import ../play/game { Game }
import ../play/place
import ../rules/needle { End }
import ./needles { ember, ice_blue }
import ./sketch { Paint, Sketch, light }

const dash_inches: F32 = 11

// The omens are faint until a breath is drawn.
pub fn strength(game: Game) -> F32 {
  if game.reins.held is none { 0.4 } else { 1 }
}

pub fn draw(edit sketch: Sketch, forecast: Forecast, game: Game) {
  for needle in forecast.needles(game) {
    color = (if needle.melted_at is none { ice_blue } else { ember * 1.5 }) * strength(game)
    seed = place.of_spot(needle.line.origin)
    for end in End.all {
      draw_dashes(edit sketch, seed, place.of_point(needle.point(end)), color, game.time())
    }

    sketch.dot(seed, 6.5, light(color * 4))
  }

  // A seed that wouldn't sprout is only a speck.
  for line in forecast.lines { sketch.dot(place.of_spot(line.origin), 3.5, light(ice_blue)) }
}

// The dashes creep outward, the way that the needle would grow.
fn draw_dashes(edit sketch: Sketch, from: Vec2, to: Vec2, color: Rgb, time: F32) {
  (length, way) = ((to - from).length(), (to - from).normalize_or_zero())
  paint = Paint { ..light(color * 0.8), blur: 0 }
  var along = modulo(time * 14, dash_inches)
  while along < length {
    sketch.stroke(
      from + way * along,
      0.6,
      from + way * min(along + dash_inches * 0.6, length),
      0.6,
      paint,
    )
    along += dash_inches
  }
}
