// Draws a frame, from the water upward.
import browser
import graphics as g
import shading { black, vec2 }
import ../play/chart { Chart }
import ./bank { Bank }
import ./lens { Lens }
import ./water

// What's kept from one frame to the next. It's good for one lake.
pub type Scene { bank: Bank? = none }

pub fn Scene.new() -> Scene { Scene {} }

pub fn Scene.draw(edit self, canvas: HTMLCanvasElement, chart: Chart, time: F32) {
  lens = Lens(chart.half_size, canvas.width, canvas.height, time)
  bank = @bank_for(chart, lens, canvas.width, canvas.height)
  moon = chart.half_size * vec2(0.45, -0.5)
  g.Frame.new(canvas).render_to_screen(black, (edit pass) => {
    pass.camera = lens.camera
    pass.fill(
      pixel => water.color_at(
        pixel.position_2d(),
        pixel.sample(bank.depths, pixel.uv).r,
        moon,
        1,
        lens.time,
      )
    )
    pass.fill_with_alpha(:premultiplied, pixel => pixel.sample(bank.picture, pixel.uv))
  })
}

fn Scene.bank_for(edit self, chart: Chart, lens: Lens, width: Int, height: Int) -> Bank {
  if @bank is some(kept) and kept.picture.width == width and kept.picture.height == height {
    return kept
  }

  painted = Bank(chart, lens, width, height)
  @bank = painted
  painted
}
