// Draws a frame, from the water upward.
import browser
import graphics as g
import shading { Camera2d, black, smoothstep, transparent, vec2 }
import ../play/chart { Chart }
import ../play/forecast { Forecast }
import ../play/game { Game }
import ./bank { Bank }
import ./dragon_art
import ./fish
import ./fox_art
import ./geysers
import ./glow
import ./lens { Lens }
import ./needles
import ./omens
import ./panes
import ./sketch { Sketch }
import ./sparks
import ./springs
import ./water

// What's kept from one frame to the next.
pub type Scene { bank: Bank? = none }

pub fn Scene.new() -> Scene { Scene {} }

pub fn Scene.draw(
  edit self,
  canvas: HTMLCanvasElement,
  camera: Camera2d,
  game: Game,
  forecast: Forecast?,
) {
  lens = Lens(camera, canvas.height, game.time())
  bank = @bank_for(game.chart, lens, canvas.width, canvas.height)
  var frame = g.Frame.new(canvas)
  picture = frame.render_to_texture(frame.width, frame.height, transparent, (edit pass) => {
    pass.camera = lens.camera
    draw_water(edit pass, game, bank.depths, lens)
    fish.sketch_of(game.chart.half_size, lens.time).draw(edit pass, lens)
    springs.draw(edit pass, game.lake.ice.springs, lens.time)
    geysers.draw(edit pass, game.lake.ice, lens.time)
    panes.draw(edit pass, game, forecast?.panes(game) else [], lens)
    needles.draw(edit pass, game.lake.ice, game.lake.shore.rim.size, lens)
    pass.fill_with_alpha(:premultiplied, pixel => pixel.sample(bank.picture, pixel.uv))
    above_the_ice(game, forecast, lens).draw(edit pass, lens)
  })

  glow.show(frame, picture)
}

fn above_the_ice(game: Game, forecast: Forecast?, lens: Lens) -> Sketch {
  var sketch = Sketch()
  geysers.draw_signs(edit sketch, game)
  if forecast is some(foreseen) { omens.draw(edit sketch, foreseen, game) }
  fox_art.draw(edit sketch, game.fox, game.time())
  springs.draw_steam(edit sketch, game.lake.ice.springs, game.time())
  geysers.draw_plumes(edit sketch, game.lake.ice)
  sparks.draw(edit sketch, game)
  depth: F32 = if game.aim() is none { 0 } else { game.reins.depth() }
  dragon_art.draw(edit sketch, game.dragon, game.breath_share(), depth)

  // Puffs are timed by these, so the dragon mustn't hide them.
  geysers.draw_dials(edit sketch, game.lake.ice)
  sparks.draw_snow(edit sketch, lens.camera, lens.time)
  sketch
}

fn draw_water(edit pass: g.RenderPass, game: Game, depths: g.Texture, lens: Lens) {
  moon = game.chart.half_size * vec2(0.45, -0.5)
  aurora = 1 + smoothstep(0, 3, lens.time - (game.home_at else lens.time)) * 2
  pass.fill(pixel => {
    depth = pixel.sample(depths, pixel.uv).r
    if depth < -10 {
      black
    } else {
      water.color_at(pixel.position_2d(), depth, moon, aurora, lens.time)
    }
  })
}

fn Scene.bank_for(edit self, chart: Chart, lens: Lens, width: Int, height: Int) -> Bank {
  if @bank is some(kept) and kept.suits(chart, lens, width, height) { return kept }

  painted = Bank(chart, lens, width, height)
  @bank = copy painted
  painted
}
