// Creatures and trees are built on the CPU from tapered strokes and triangles, which one shader
// draws.
import gpu
import graphics as g
import shading { Quad, Rgb, Rgba, Vec2, mix, saturate, smoothstep, sqrt, vec2 }
import ../play/edge { Edge }
import ./lens { Lens }

// The colors are premultiplied, so one with no alpha adds light. A shape fades from `start` to
// `end`. `blur` is how soft it is, and `relief` is how rounded it looks.
pub data Paint { start: Rgba, end: Rgba, blur: F32 = 0, relief: F32 = 0 }

pub fn flat(color: Rgb) -> Paint { fading(color, color) }
pub fn fading(start: Rgb, end: Rgb) -> Paint { Paint { start: start.opaque(), end: end.opaque() } }
pub fn rounded(color: Rgb, relief: F32 = 0.6) -> Paint { Paint { ..flat(color), relief } }

pub fn light(color: Rgb) -> Paint {
  Paint { start: color.with_alpha(0), end: color.with_alpha(0), blur: 1 }
}

pub fn haze(color: Rgb, opacity: F32) -> Paint {
  Paint { start: color.opaque() * opacity, end: color.opaque() * opacity, blur: 1 }
}

// A stroke runs from `a` to `b`. A triangle has `c` too, and fades from `a` to the opposite side.
data Shape {
  a: Vec2,
  b: Vec2,
  c: Vec2,
  radius_a: F32,
  radius_b: F32,
  is_triangle: Bool,
  paint: Paint,
}

// Later shapes cover earlier ones. Places are given in a frame whose axes are `across` and `down`.
pub type Sketch {
  shapes: List<Shape> = [],
  origin: Vec2 = vec2(0, 0),
  across: Vec2 = vec2(1, 0),
  down: Vec2 = vec2(0, 1),
}

pub fn Sketch.new() -> Sketch { Sketch {} }

pub fn Sketch.set_frame(edit self, origin: Vec2, across: Vec2, down: Vec2) {
  (@origin, @across, @down) = (origin, across, down)
}

pub fn Sketch.reset_frame(edit self) { @set_frame(vec2(0, 0), vec2(1, 0), vec2(0, 1)) }

fn Sketch.placed(self, at: Vec2) -> Vec2 { @origin + @across * at.x + @down * at.y }

pub fn Sketch.stroke(
  edit self,
  from: Vec2,
  from_radius: F32,
  to: Vec2,
  to_radius: F32,
  paint: Paint,
) {
  (a, b, scale) = (@placed(from), @placed(to), @down.length())
  @shapes.push(Shape {
    a,
    b,
    c: b,
    radius_a: from_radius * scale,
    radius_b: to_radius * scale,
    is_triangle: false,
    paint,
  })
}

pub fn Sketch.dot(edit self, at: Vec2, radius: F32, paint: Paint) {
  @stroke(at, radius, at, radius, paint)
}

pub fn Sketch.triangle(edit self, apex: Vec2, left: Vec2, right: Vec2, paint: Paint) {
  (a, b, c) = (@placed(apex), @placed(left), @placed(right))
  @shapes.push(Shape { a, b, c, radius_a: 0, radius_b: 0, is_triangle: true, paint })
}

// Whatever `figure` draws gets a dark line round it, so that it stands out from bright ice.
pub fn Sketch.outlined(edit self, ink: Rgb, figure: fn(edit Sketch)) {
  var inner = Sketch { origin: @origin, across: @across, down: @down }
  figure(edit inner)
  for shape in inner.shapes {
    @shapes.push(Shape {
      ..shape,
      radius_a: shape.radius_a + 1.3,
      radius_b: shape.radius_b + 1.3,
      paint: flat(ink),
    })
  }

  @shapes.extend(inner.shapes)
}

pub fn Sketch.draw(self, edit pass: g.RenderPass, lens: Lens) {
  pass.draw_quads(
    gpu.Buffer.of(@shapes),
    :premultiplied,
    shape => shape.quad(lens),
    (pixel, shape) => if shape.is_triangle {
      shape.triangle_at(pixel.position_2d(), lens)
    } else {
      shape.stroke_at(pixel.position_2d(), lens)
    },
  )
}

fn Shape.quad(self, lens: Lens) -> Quad {
  margin = max(@radius_a, @radius_b) + lens.pixel
  if not @is_triangle and (@b - @a).length() > 1 { return Quad.stroke(@a, @b, margin) }
  (low, high) = (@a.min(@b).min(@c), @a.max(@b).max(@c))
  Quad.rectangle(low.mix(high, 0.5), high - low + margin * 2, 0)
}

fn Shape.stroke_at(self, at: Vec2, lens: Lens) -> Rgba {
  progress = Edge { from: @a, to: @b }.progress(at)
  offset = at - @a.mix(@b, progress)
  radius = max(mix(@radius_a, @radius_b, progress), 0.01)
  soft = smoothstep(1, 0, offset.length() / radius).powi(2)
  coverage = mix(lens.coverage(offset.length() - radius), soft, @paint.blur)

  // The moon is to the upper right.
  slope = offset / radius
  facing = slope.dot(vec2(0.3, -0.55)) + sqrt(saturate(1 - slope.length_squared())) * 0.6 + 0.45
  color = @paint.start.mix(@paint.end, progress)
  (color.rgb() * mix(1, max(facing, 0), @paint.relief)).with_alpha(color.a) * coverage
}

fn Shape.triangle_at(self, at: Vec2, lens: Lens) -> Rgba {
  var distance: F32 = 1e6, turns: F32 = 0
  for edge in [Edge { from: @a, to: @b }, Edge { from: @b, to: @c }, Edge { from: @c, to: @a }] {
    distance = min(distance, (edge.nearest(at) - at).length())
    turns += if (edge.to - edge.from).cross(at - edge.from) > 0 { 1 } else { -1 }
  }

  progress = Edge { from: @a, to: @b.mix(@c, 0.5) }.progress(at)
  outside = if turns.abs() > 2 { -distance } else { distance }
  @paint.start.mix(@paint.end, progress) * lens.coverage(outside - @radius_a)
}
