// Measures a polygon for a shader.
import gpu
import shading { Vec2 }
import ../play/edge { Edge }

// `depth` is how far inside a polygon a place is, and is negative outside it. `nearest` is the
// closest point of its outline.
pub data Sounding { depth: F32, nearest: Vec2 }

pub fn sound(edges: gpu.Buffer<Edge>, first: u32, end: u32, at: Vec2) -> Sounding {
  var distance: F32 = 1e6, nearest = at, is_inside = false
  for k in first..end {
    edge = edges.items()[k]
    point = edge.nearest(at)
    if (point - at).length() < distance { (distance, nearest) = ((point - at).length(), point) }
    if edge.is_east_of(at) { is_inside = not is_inside }
  }

  Sounding { depth: if is_inside { distance } else { -distance }, nearest }
}
