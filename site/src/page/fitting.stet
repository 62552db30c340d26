// Measures the page, to find what part of the lake its window shows.
import page
import shading { Camera2d, Vec2, vec2 }
import ../play/chart { Chart }
import ../scene/lens { Viewport }

// `width` and `height` are the canvas's, in pixels. The controls are measured, since their size
// depends on the device and its fonts.
pub fn camera_for(chart: Chart, width: F64, height: F64) -> Camera2d {
  size = size_of(width, height)
  top = page.rect("nav").map(box => F32(box.y + box.height)) else 0
  foot = page.rect(".hints").map(box => size.y - F32(box.y)) else 0
  lens.camera_for(chart, Viewport { size, top, foot })
}

// Where on the lake an event of its canvas happened.
pub fn place_of(event: PointerEvent, chart: Chart) -> Vec2 {
  camera = camera_for(chart, event.width, event.height)
  size = size_of(event.width, event.height)
  camera.top_left + vec2(F32(event.x), F32(event.y)) / size * camera.size
}

fn size_of(width: F64, height: F64) -> Vec2 { vec2(F32(max(width, 1.0)), F32(max(height, 1.0))) }
