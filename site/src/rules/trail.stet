// The panes that the fox has stood on. It can only move by `step_to`.
import ./pane { Pane, is_edge_of, share_an_edge }
import ./pool { Side }

// `position` is where the pane is in the lake's list.
pub data Foothold { position: Int, pane: Pane }

pub type Trail { pub readonly footholds: List<Foothold> } where footholds.size >= 1
  // The fox steps only between panes that share an edge.
  claim every i in 1..@footholds.size { share_an_edge(@footholds[i - 1].pane, @footholds[i].pane) }

// Whether each pane of the trail is the one that a lake has at that position.
pub spec fn Trail.lies_on(self, panes: [Pane]) -> Bool {
  every foothold in @footholds {
    0 <= foothold.position < panes.size and panes[foothold.position] == foothold.pane
  }
}

pub fn Trail.new(panes: [Pane], start: Int) -> Trail {
  claim result.footholds == [Foothold { position: start, pane: panes[start] }]

  Trail { footholds: [Foothold { position: start, pane: panes[start] }] }
}

pub fn Trail.here(self) -> read Foothold { @footholds[@footholds.size - 1] }

// Returns the edge that the fox crosses, or none if it has to stay where it is.
pub fn Trail.step_to(edit self, panes: [Pane], next: Int) -> Side? {
  require 0 <= next < panes.size
  claim (result is not none) == share_an_edge(old @here().pane, panes[next])
  claim if result is some(edge) {
    @footholds == old @footholds + [Foothold { position: next, pane: panes[next] }]
      and is_edge_of(old @here().pane, edge)
      and is_edge_of(panes[next], edge)
  } else {
    @footholds == old @footholds
  }

  edge = try @here().pane.shared_edge(panes[next])
  @footholds.push(Foothold { position: next, pane: panes[next] })
  edge
}
