// Which of a lake's panes are next to which, for finding a way across them.
import ./geometry { Line }
import ./pane { Pane }

// `by_line` has the panes along each needle, which are the only ones that need comparing.
pub type Floor { neighbors: List<List<Int>> = [], by_line: Map<Line, List<Int>> = Map() }

pub fn Floor.new() -> Floor { Floor {} }

// Takes in the panes that have been added to the list since it was last seen, and returns
// whether there were any.
pub fn Floor.update(edit self, panes: [Pane]) -> Bool {
  known = @neighbors.size
  for added in known..panes.size { @add(added, panes) }
  panes.size > known
}

fn Floor.add(edit self, added: Int, panes: [Pane]) {
  var alongside = Set<Int>()
  for side in panes[added].pool.sides() {
    edit on_line = @by_line.get_or_insert(side.line, [])
    for earlier in on_line { _ = alongside.add(earlier) }
    on_line.push(added)
  }

  @neighbors.push([])
  for earlier in alongside {
    if earlier == added or panes[added].shared_edge(panes[earlier]) is none { continue }
    @neighbors[added].push(earlier)
    @neighbors[earlier].push(added)
  }
}

// For each pane that can be reached from `start`, the first step of the shortest way to it. For
// `start` itself that's `start`. The nearest come first.
pub fn Floor.first_steps(self, start: Int) -> Map<Int, Int> {
  var steps = Map<Int, Int>(), waiting = Deque<(Int, Int)>()
  waiting.push_back((start, start))
  while waiting.pop_front() is some((pane, step)) {
    if steps.has(pane) { continue }
    steps[pane] = step
    for next in @neighbors[pane] {
      waiting.push_back((next, if pane == start { next } else { step }))
    }
  }

  steps
}
