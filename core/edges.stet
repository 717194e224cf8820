// Merges the steps of all the routes into edges.

import parallel
import ./groups { Groups, Pile }

// `first` and `second` are the numbers of two vertices, and `first < second`.
pub data Edge { first: Int, second: Int }

// A segment whose route uses an edge. It's forward if it goes from the edge's first vertex to its
// second.
pub data Source { segment: u32, is_forward: Bool }

// A step of a route, which is kept with the lower of its two vertices.
data Use { second: Int, source: Source }

const blank_source = Source { segment: 0, is_forward: false }

// A thread takes this many routes or vertices at a time.
const share = 1 << 10

// Returns the edges in order, and a group for each with its sources.
pub fn find_edges(routes: Groups<Int>, vertex_count: Size) -> (List<Edge>, Groups<Source>) {
  uses = uses_by_vertex(routes, vertex_count)
  parts = parallel.filled_by(vertex_count.ceil_div(share), part => {
    var edges = List<Edge>(), starts = List<Int>()
    for first in part * share..min((part + 1) * share, vertex_count) {
      group = uses.group(first)
      for at, each in group {
        if at > 0 and group[at - 1].second == each.second { continue }
        edges.push(Edge { first, second: each.second })
        starts.push(uses.bounds[first] + at)
      }
    }

    (edges, starts)
  })

  var bounds = parts.flat_map(part => part.1)
  bounds.push(uses.items.size)
  (
    parts.flat_map(part => part.0),
    Groups { items: parallel.map(uses.items, each => each.source), bounds },
  )
}

fn uses_by_vertex(routes: Groups<Int>, vertex_count: Size) -> Groups<Use> {
  var uses = Pile<Use>.new(vertex_count)
  uses.add_each(routes.bounds.size - 1, share, (segment, edit found) => {
    route = routes.group(segment)
    for at in 1..route.size {
      (from, to) = (route[at - 1], route[at])
      source = Source { segment: u32(segment), is_forward: from < to }
      found.add(min(from, to), Use { second: max(from, to), source })
    }
  })

  uses.into_groups(Use { second: 0, source: blank_source }, (_, edit group) => {
    group.sort_with((a, b) => (a.second, a.source.segment) < (b.second, b.source.segment))
  })
}
