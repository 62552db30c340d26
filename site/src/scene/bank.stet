// The snowy bank. It never moves, so it's painted once for each lake and view of it.
import gpu
import graphics as g
import shading {
  Camera2d, Rgb, Vec2, exp, gray, noise, rgb, saturate, smoothstep, transparent, vec2,
}
import ../play/chart { Chart }
import ../play/edge { Edge }
import ../rules/pool { Pool }
import ./forest
import ./lens { Lens }
import ./outline
import ./water

// `picture` is premultiplied, and clear over the water. The red of `depths` is how many inches a
// place is from the shore, which is negative on land.
pub type Bank {
  pub readonly picture: g.Texture,
  pub readonly depths: g.Texture,
  shore: Pool,
  camera: Camera2d,
}

const sampler = g.Sampler { repeats: false, mipmaps: false }

pub fn Bank.new(chart: Chart, lens: Lens, width: g.Extent, height: g.Extent) -> Bank {
  shore = gpu.Buffer.of(chart.lake.shore.rim.map(Edge.of))
  edge_count = u32(chart.lake.shore.rim.size)
  depths = g.create_texture_by_drawing(
    width.ceil_div(3),
    height.ceil_div(3),
    transparent,
    format: :r16_float,
    sampler: sampler,
    (edit pass) => {
      pass.camera = lens.camera
      pass.fill(pixel => gray(outline.sound(shore, 0, edge_count, pixel.position_2d()).depth))
    },
  )

  picture = g.create_texture_by_drawing(
    width,
    height,
    transparent,
    sampler: sampler,
    (edit pass) => {
      pass.camera = lens.camera
      pass.fill_with_alpha(:replace, pixel => {
        (at, depth) = (pixel.position_2d(), pixel.sample(depths, pixel.uv).r)
        ground_at(at, -depth, lens).opaque() * lens.coverage(depth)
      })

      forest.sketch_of(chart, lens.camera).draw(edit pass, lens)
    },
  )

  Bank { picture, depths, shore: chart.lake.shore, camera: lens.camera }
}

pub fn Bank.suits(self, chart: Chart, lens: Lens, width: Int, height: Int) -> Bool {
  @picture.width == width
    and @picture.height == height
    and @shore == chart.lake.shore
    and @camera == lens.camera
}

// A strip of old ice runs along the water, and the snow begins a little way behind it.
fn ground_at(at: Vec2, inland: F32, lens: Lens) -> Rgb {
  past_snow_line = inland - 2 - noise(at * 0.016) * 22 - noise(at * 0.06) * 6
  old_ice = rgb(0.035, 0.09, 0.18) * (0.7 + noise(at * vec2(0.09, 0.3)) * 0.6)
    + rgb(0.2, 0.36, 0.55) * exp(max(inland, 0) * -0.7)
  shaded_ice = old_ice * (1 - smoothstep(-7, 0, past_snow_line) * 0.4)
  snow_at(at, past_snow_line).mix(shaded_ice, lens.coverage(past_snow_line))
}

fn snow_at(at: Vec2, inland: F32) -> Rgb {
  slope = drifts(at + vec2(5, 7)) - drifts(at)
  light = saturate(0.5 + slope * 4.5 + exp(max(inland, 0) * -0.09) * 0.35)
  snow = rgb(0.03, 0.065, 0.22).mix(rgb(0.21, 0.34, 0.62), light)
  (snow + gray(water.glitter(at, 9, 0) * 0.25)) * (1 - smoothstep(10, 210, inland) * 0.68)
}

fn drifts(at: Vec2) -> F32 {
  bent = at + vec2(0, noise(at * 0.007) * 70)
  noise(bent * vec2(0.006, 0.014)) * 0.7
    + noise(bent * vec2(0.018, 0.05)) * 0.12
    + noise(at * 0.4) * 0.008
}
