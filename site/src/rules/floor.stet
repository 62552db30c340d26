// Which of a lake's panes are next to which, for finding a way across them.
import ./pane { Pane }

pub type Floor { neighbors: List<List<Int>> = [] }

pub fn Floor.new() -> Floor { Floor {} }

// Takes in the panes that have been added to the list since it was last seen.
pub fn Floor.update(edit self, panes: [Pane]) {
  for added in @neighbors.size..panes.size {
    @neighbors.push([])
    for earlier in 0..added {
      if panes[added].shared_edge(panes[earlier]) is none { continue }
      @neighbors[added].push(earlier)
      @neighbors[earlier].push(added)
    }
  }
}

// For each pane that can be reached from `start`, the first step of the shortest way to it. For
// `start` itself that's `start`. The nearest come first.
pub fn Floor.first_steps(self, start: Int) -> Map<Int, Int> {
  var steps = Map<Int, Int>(), waiting = Deque<(Int, Int)>()
  waiting.push_back((start, start))
  while waiting.pop_front() is some((pane, step)) {
    if steps.has(pane) { continue }
    steps[pane] = step
    for next in @neighbors[pane] {
      waiting.push_back((next, if pane == start { next } else { step }))
    }
  }

  steps
}
