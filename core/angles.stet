// Orders the edges at each vertex by the angle at which they leave it.

import ./edges { Edge }
import ./geometry { Point, Step, cross_product, step }
import ./groups { Groups, Pile }

// A thread takes this many edges at a time.
const portion = 1 << 14

// Returns a group for each vertex, with the numbers of its edges in order.
pub fn edges_around(vertices: [Point], edges: [Edge]) -> Groups<Int> {
  var ends = Pile<Int>.new(vertices.size)
  ends.add_each(edges.size, portion, (k, edit found) => {
    found.add(edges[k].first, k)
    found.add(edges[k].second, k)
  })

  ends.into_groups(0, (vertex, edit group) => {
    group.sort_with((a, b) => {
      has_less_angle(leaving(vertices, vertex, edges[a]), leaving(vertices, vertex, edges[b]))
    })
  })
}

inline fn leaving(vertices: [Point], vertex: Int, edge: Edge) -> Step {
  step(vertices[vertex], vertices[edge.first + edge.second - vertex])
}

// Angles run from 0, along +x, through +y to just under a full turn. Neither step may be zero.
pub inline fn has_less_angle(a: Step, b: Step) -> Bool {
  if is_upper(a) != is_upper(b) { is_upper(a) } else { cross_product(a, b) > 0 }
}

// Whether its angle is less than half a turn.
inline fn is_upper(direction: Step) -> Bool {
  direction.y > 0 or (direction.y == 0 and direction.x > 0)
}

// So the sort has just one right answer, unless two edges leave a vertex in the same direction.
pub proof fn angles_are_in_one_order(a: Step, b: Step, c: Step) {
  require every each in [a, b, c] { each.x != 0 or each.y != 0 }

  spec is_same_way = a.x * b.y == a.y * b.x and a.x * b.x + a.y * b.y > 0

  claim Int(has_less_angle(a, b)) + Int(has_less_angle(b, a)) + Int(is_same_way) == 1
  claim if has_less_angle(a, b) and has_less_angle(b, c) { has_less_angle(a, c) }
}
