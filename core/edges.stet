// Merges the steps of all the routes into edges.

import parallel
import ./groups { Groups, Pile }

// `first` and `second` are the numbers of two vertices, and `first < second`.
pub data Edge { first: Int, second: Int }

// A segment whose route uses an edge. It's forward if it goes from the edge's first vertex to its
// second.
pub data Source { segment: u32, is_forward: Bool }

// A step of a route, which is kept with the lower of its two vertices.
data Use { second: Int, source: Source }

const blank = Use { second: 0, source: Source { segment: 0, is_forward: false } }

// A thread takes this many routes or vertices at a time.
const portion = 1 << 10

// Returns the edges in order, and a group for each with its sources.
pub fn find_edges(routes: Groups<Int>, vertex_count: Size) -> (List<Edge>, Groups<Source>) {
  uses = uses_by_vertex(routes, vertex_count)
  counts = parallel.filled_by(vertex_count.ceil_div(portion), part => {
    var count = 0
    each_edge(uses, part, (_, _, _) => { count += 1 })
    count
  })

  var part_bounds: List<Int> = [0]
  for part, count in counts { part_bounds.push(part_bounds[part] + count) }

  var edges = List.filled(part_bounds[counts.size], Edge { first: 0, second: 0 })
  parallel.parts(edit edges, part_bounds, (part, edit out) => {
    each_edge(uses, part, (k, edge, _) => { out[k] = edge })
  })

  var bounds = List.filled(edges.size + 1, 0)
  bounds[edges.size] = uses.items.size
  parallel.parts(edit bounds, part_bounds, (part, edit out) => {
    each_edge(uses, part, (k, _, start) => { out[k] = start })
  })

  (edges, Groups { items: parallel.map(uses.items, each => each.source), bounds })
}

// Calls `visit` for each edge from one portion of the vertices, with how many came before it in
// that portion, and where its uses start.
inline fn each_edge(uses: Groups<Use>, part: Int, visit: fn(Int, Edge, Int)) {
  var count = 0
  for first in part * portion..min((part + 1) * portion, uses.bounds.size - 1) {
    group = uses.group(first)
    for at, each in group {
      if at > 0 and group[at - 1].second == each.second { continue }
      visit(count, Edge { first, second: each.second }, uses.bounds[first] + at)
      count += 1
    }
  }
}

fn uses_by_vertex(routes: Groups<Int>, vertex_count: Size) -> Groups<Use> {
  var uses = Pile<Use>.new(vertex_count)
  uses.add_each(routes.bounds.size - 1, portion, (segment, edit found) => {
    route = routes.group(segment)
    for at in 1..route.size {
      (from, to) = (route[at - 1], route[at])
      source = Source { segment: u32(segment), is_forward: from < to }
      found.add(min(from, to), Use { second: max(from, to), source })
    }
  })

  uses.into_groups(blank, (_, edit group) => {
    group.sort_with((a, b) => (a.second, a.source.segment) < (b.second, b.source.segment))
  })
}
