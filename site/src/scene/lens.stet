// What part of the lake a picture shows, and when.
import shading { Camera2d, Vec2, vec2 }
import ../play/chart { Chart }
import ../play/place

// This much of the bank shows round the lake, at the least.
const margin = vec2(125, 125)

// An upright lake has the fox at its top and the den at its bottom, so its picture is this many
// times as tall as it is, to keep them clear of the breath bar and the hint.
const upright_headroom: F32 = 1.5

// This many pixels are left between the controls and what they keep clear of.
const gap: F32 = 2

// The fox is drawn this many inches above her place, and the den this many below its own.
const fox_height: F32 = 48
const den_depth: F32 = 21

// A window's size, and how much of it the buttons take at its top and the hints at its foot, all
// in pixels.
pub data Viewport { size: Vec2, top: F32 = 0, foot: F32 = 0 }

// `pixel` is the width of one pixel in inches, and `time` is in seconds.
pub data Lens { camera: Camera2d, pixel: F32, time: F32 }

// The lake is in the middle of the window. It's drawn smaller if the buttons would lie over the
// water or the fox, or a hint over the den.
pub fn camera_for(chart: Chart, viewport: Viewport) -> Camera2d {
  (half_size, aspect) = (chart.half_size, viewport.size.x / viewport.size.y)
  needed = (half_size + margin) * 2
  least_height = if half_size.y > half_size.x {
    half_size.y * 2 * upright_headroom
  } else {
    needed.y
  }

  below_buttons = viewport.height_to_clear(viewport.top, northern_reach(chart))
  above_hints = viewport.height_to_clear(viewport.foot, chart.den.y + den_depth)
  height = max(max(least_height, needed.x / aspect), max(below_buttons, above_hints))
  size = vec2(height * aspect, height)
  Camera2d { top_left: size * -0.5, size }
}

// How many inches north of the lake's middle its water reaches, or the fox on her ledge.
fn northern_reach(chart: Chart) -> F32 {
  var reach = fox_height - chart.start.y
  for side in chart.lake.shore.rim { reach = max(reach, -place.of_point(side.start()).y) }
  reach
}

// How high the picture has to be, for something that's `inches` from its middle to clear a control
// that takes up `pixels` at its edge. A window that's nearly all controls still shows a small lake.
fn Viewport.height_to_clear(self, pixels: F32, inches: F32) -> F32 {
  inches / max(0.5 - (pixels + gap) / @size.y, 0.1)
}

// `height` is the picture's, in pixels.
pub fn Lens.new(camera: Camera2d, height: Int, time: F32) -> Lens {
  Lens { camera, pixel: camera.size.y / F32(height), time }
}

// How much of a pixel is inside an edge, given how far outside it the pixel's center is.
pub fn Lens.coverage(self, distance: F32) -> F32 { (0.5 - distance / @pixel).clamp(0, 1) }
