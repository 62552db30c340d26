import ../play/nights

type Side = Int where 320 <= it <= 4000
type Reach = Int where 0 <= it <= 120

fn Viewport.row_of(self, at: Vec2, camera: Camera2d) -> F32 {
  (at.y - camera.top_left.y) / camera.size.y * @size.y
}

test "all the water and the fox are below the buttons, and the den is above the hints" (
  night: nights.Number,
  is_upright: Bool,
  across: Side,
  down: Side,
  top: Reach,
  foot: Reach,
) {
  chart = Chart(night, is_upright)
  viewport = Viewport { size: vec2(F32(across), F32(down)), top: F32(top), foot: F32(foot) }
  camera = camera_for(chart, viewport)
  for side in chart.lake.shore.rim {
    expect viewport.row_of(place.of_point(side.end()), camera) > F32(top)
  }

  expect viewport.row_of(chart.start - vec2(0, 48), camera) > F32(top)
  expect viewport.row_of(chart.den + vec2(0, 21), camera) < F32(down - foot)
}

test "the lake is only drawn smaller when it has to be, and still shows in a tiny window" {
  chart = Chart(1, false)
  height_in = [350, 200, 1].map(down => {
    camera_for(chart, Viewport { size: vec2(575, F32(down)), top: 40, foot: 70 }).size.y
  })

  expect height_in[0] == 700 and 700 < height_in[1] < height_in[2] < 3000
}
