// What part of the lake a picture shows, and when.
import shading { Camera2d, Vec2, vec2 }

// This much of the bank shows round the lake, at the least.
const margin = vec2(125, 125)

// An upright lake has the fox at its top and the den at its bottom, so its picture is this many
// times as tall as it is, to keep them clear of the breath bar and the hint.
const upright_headroom: F32 = 1.5

// `pixel` is the width of one pixel in inches, and `time` is in seconds.
pub data Lens { camera: Camera2d, pixel: F32, time: F32 }

// `aspect` is the picture's width over its height.
pub fn camera_for(half_size: Vec2, aspect: F32) -> Camera2d {
  needed = (half_size + margin) * 2
  least_height = if half_size.y > half_size.x {
    half_size.y * 2 * upright_headroom
  } else {
    needed.y
  }

  height = max(least_height, needed.x / aspect)
  size = vec2(height * aspect, height)
  Camera2d { top_left: size * -0.5, size }
}

pub fn Lens.new(half_size: Vec2, width: Int, height: Int, time: F32) -> Lens {
  camera = camera_for(half_size, F32(width) / F32(height))
  Lens { camera, pixel: camera.size.y / F32(height), time }
}

// How much of a pixel is inside an edge, given how far outside it the pixel's center is.
pub fn Lens.coverage(self, distance: F32) -> F32 { (0.5 - distance / @pixel).clamp(0, 1) }
