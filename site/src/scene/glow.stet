// The last passes of a frame, which let bright things glow.
import graphics as g
import shading { Rgb, Vec2, black, exp, gray, random, transparent, vec2 }

const glow_height = 160

pub fn show(take frame: g.Frame, picture: g.Texture) {
  width = (frame.width * glow_height / frame.height).clamp(1, 1024)
  texel = vec2(1 / F32(width), 1 / F32(glow_height))
  bright = frame.render_to_texture(width, glow_height, transparent, (edit pass) => {
    pass.fill(pixel => highlights(picture, pixel.uv, texel))
  })

  smeared = blurred(edit frame, bright, vec2(texel.x, 0))
  glow = blurred(edit frame, smeared, vec2(0, texel.y))
  frame.render_to_screen(black, (edit pass) => pass.fill(pixel => {
    light = pixel.sample(picture, pixel.uv).rgb() + pixel.sample(glow, pixel.uv).rgb() * 0.7
    vignette = 1.3 - (pixel.uv - 0.5).length_squared() * 1.1

    // A little grain hides the bands in the dark water's gradients.
    grain = 0.985 + random(pixel.column() *% 7919 +% pixel.row()) * 0.03
    (light * (vignette * grain)).map(amount => 1 - exp(-amount))
  }))
}

// The light that's bright enough to glow, averaged over one pixel of the smaller picture.
fn highlights(picture: g.Texture, uv: Vec2, texel: Vec2) -> Rgb {
  var sum = black
  for k in 0..9 {
    offset = vec2(F32(k % 3 - 1), F32(k / 3 - 1)) / 3
    sum += (picture.sample(uv + offset * texel).rgb() - gray(0.3)).max(black)
  }

  sum / 9
}

fn blurred(edit frame: g.Frame, source: g.Texture, step: Vec2) -> g.Texture {
  frame.render_to_texture(
    source.width,
    source.height,
    transparent,
    (edit pass) => pass.fill(pixel => {
      var sum = black
      for k in -7..=7 {
        sum += source.sample(pixel.uv + step * F32(k)).rgb() * exp(F32(k * k) * -0.06)
      }

      sum / 7.2
    }),
  )
}
