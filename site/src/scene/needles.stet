// Needles of ice, which race out behind a spark and then grow a fringe of frost.
import gpu
import graphics as g
import shading { Quad, Rgb, Rgba, Vec2, exp, fract, noise, rgb, saturate, sin, smoothstep, vec2 }
import ../play/edge { Edge }
import ../play/place
import ../play/puff { seconds_in }
import ../rules/ice { Ice }
import ../rules/needle { Needle, needle_inches_per_second }
import ./lens { Lens }

pub const ice_blue = rgb(0.25, 0.62, 1)
pub const ember = rgb(1, 0.26, 0.07)
const ice_white = rgb(0.72, 0.88, 1)
const melting_seconds: F32 = 1.4

// `age` is in seconds, and `melt` goes from 0 to 1 once the needle has been swallowed.
data Sliver { edge: Edge, seed: Vec2, age: F32, melt: F32 }

// The first `hidden` needles are left out, since the bank's picture has them.
pub fn draw(edit pass: g.RenderPass, ice: Ice, hidden: Int, lens: Lens) {
  slivers = ice.needles[hidden..]
    .filter(needle => needle.taken_back_at is none)
    .map(needle => Sliver.of(needle, ice.now))
    .filter(sliver => sliver.melt < 1)
  pass.draw_quads(
    gpu.Buffer.of(slivers),
    :premultiplied,
    sliver => Quad.stroke(sliver.edge.from, sliver.edge.to, 10),
    (pixel, sliver) => sliver.color_at(pixel.position_2d(), lens),
  )
}

fn Sliver.of(needle: Needle, now: Int) -> Sliver {
  Sliver {
    edge: Edge.along(needle),
    seed: place.of_spot(needle.line.origin),
    age: if needle.is_ancient() { 100 } else { seconds_in(now - needle.born) },
    melt: seconds_in(now - (needle.melted_at else now)) / melting_seconds,
  }
}

fn Sliver.color_at(self, at: Vec2, lens: Lens) -> Rgba {
  wobbled =
    at + vec2(sin(at.y * 0.12 + lens.time * 9), sin(at.x * 0.12 - lens.time * 8)) * (@melt * 3)
  nearest = @edge.nearest(wobbled)
  (aside, along) = ((wobbled - nearest).length(), (nearest - @seed).length())
  seconds_frozen = max(@age - along / F32(needle_inches_per_second), 0)
  fresh = exp(seconds_frozen * -2.2)

  core = lens.coverage(aside - max(0.8, lens.pixel * 0.5))
  from_tip = min((nearest - @edge.from).length(), (nearest - @edge.to).length())
  solid = max(core, barbs(along, aside, seconds_frozen) * saturate(from_tip) * 0.4)
  halo = exp(aside * -0.4) * smoothstep(10, 6, aside) * (0.1 + fresh * 1.1)
  heat = saturate(@melt * 8)
  light =
    ice_white.mix(ember * 2, heat) * (solid * (1 + fresh * 2.5)) + ice_blue.mix(ember, heat) * halo
  light.with_alpha(solid) * smoothstep(0, 0.25, noise(vec2(along * 0.09, 0)) * 0.75 + 0.25 - @melt)
}

// Little barbs slant away from the seed, as on a feather.
fn barbs(along: F32, aside: F32, seconds_frozen: F32) -> F32 {
  row = (along - aside * 0.7) / 4.5
  length = (1 + noise(vec2(row.floor(), 3)).powi(2) * 7) * saturate(seconds_frozen * 0.7)
  smoothstep(0.3, 0.05, (fract(row) - 0.5).abs()) * saturate((length - aside) * 0.4)
}
