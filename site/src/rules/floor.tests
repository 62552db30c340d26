import ./geometry { Line, Spot }
import ./helpers { Sowing, inch, line, long_lake }
import ./lake { Lake }
import ./trail { Trail }

fn cut_by(seeds: [Line]) -> Lake {
  var lake = long_lake()
  for seed in seeds {
    _ = lake.sow(seed)
    lake.advance(2000 * inch)
  }

  lake
}

fn pane_at(lake: Lake, x: Int, y: Int) -> Int {
  lake.pane_at(Spot { x, y }.point()) else panic("that's water")
}

test "the way goes from pane to pane, and stops at open water" {
  lake = cut_by([60, 120, 180, 940].map(x => line(x, 50, :deg90)))
  var floor = Floor()
  expect floor.update(lake.panes[..1])
  expect floor.update(lake.panes)
  expect not floor.update(lake.panes)
  steps = floor.first_steps(pane_at(lake, 50, 50))
  expect steps.get(pane_at(lake, 150, 50)) == pane_at(lake, 90, 50)
  expect steps.get(pane_at(lake, 950, 50)) is none
}

test "the fox crosses an edge, but not a corner" {
  // The slanting needle ends exactly at the foot of the one at 400.
  lake = cut_by([280, 340, 400, 600].map(x => line(x, 50, :deg90)) + [line(424, 93, :deg164)])
  var trail = Trail(lake.panes, pane_at(lake, 350, 50))
  expect trail.step_to(lake.panes, pane_at(lake, 590, 90)) is none
  expect trail.step_to(lake.panes, pane_at(lake, 300, 50))?.line == line(340, 50, :deg90)
  expect trail.footholds.size == 2
}

test "the floor joins every two panes that share an edge, and no others" (seeds: List<Sowing>) {
  lake = cut_by(
    [line(80, 50, :deg90)] + seeds.map(seed => line(seed.x * 5 + 40, seed.y * 5 + 50, seed.axis))
  )
  var floor = Floor()
  _ = floor.update(lake.panes[..lake.panes.size / 2])
  _ = floor.update(lake.panes)
  for i, pane in lake.panes {
    steps = floor.first_steps(i)
    for j, other in lake.panes {
      expect (steps.get(j) == j) == (i == j or pane.shared_edge(other) is not none)
    }
  }
}
