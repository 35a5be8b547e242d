// How far north and south a leg reaches, and passages that keep within a limiting latitude.

part of globe

pub data Reach { southernmost: Latitude, northernmost: Latitude }

// Returns the lowest and highest latitudes of the shortest path, counting its ends, to the nearest
// nanodegree.
pub fn Globe.reach(self, from: Point, to: Point) -> Reach fails Unsettled {
  layout = lay_out(from, to)
    else return Reach { southernmost: from.latitude, northernmost: from.latitude }
  @reach_of(layout.span, @solve(layout.span))
}

fn Globe.reach_of(self, span: Span, attempt: Attempt) -> Reach {
  vertex = shortest.vertex_latitude(@shape, attempt.found)
    else return Reach { southernmost: span.south, northernmost: span.north }
  Reach { southernmost: min(span.south, vertex), northernmost: max(span.north, vertex) }
}
