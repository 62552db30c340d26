// The panes that the fox has stood on. It can only move by `step_to`.
import ./pane { Pane, share_an_edge }
import ./pool { Side }

pub type Trail { pub readonly panes: List<Pane> } where panes.size >= 1
  // The fox steps only between panes that share an edge.
  claim every i in 1..@panes.size { share_an_edge(@panes[i - 1], @panes[i]) }

pub fn Trail.new(start: Pane) -> Trail { Trail { panes: [start] } }

pub fn Trail.here(self) -> read Pane { @panes[@panes.size - 1] }

// Returns the edge that the fox crosses, or none if it has to stay where it is.
pub fn Trail.step_to(edit self, next: Pane) -> Side? {
  claim (result is not none) == share_an_edge(old @here(), next)
  claim @panes == if result is none { old @panes } else { old @panes + [next] }

  edge = try @here().shared_edge(next)
  @panes.push(next)
  edge
}
