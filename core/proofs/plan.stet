// Shows that a plan gives each segment to every strip that it reaches.

part of plan

spec fn left_of(s: Segment) -> Int { min(s.start.x, s.end.x) }

spec fn right_of(s: Segment) -> Int { max(s.start.x, s.end.x) }

spec fn Survey.knows(self, columns: Columns, s: Segment, id: Int) -> Bool {
  opaque

  0 <= id < 1 << 32
    and any first in 0..columns.rights.size { @knows_from(columns, s, u32(id), first) }
}

spec fn Survey.knows_from(self, columns: Columns, s: Segment, id: u32, first: Int) -> Bool {
  columns.is_in(first, left_of(s))
    and @starting.holds(first, id)
    and (columns.is_in(first, right_of(s)) or any reach in @straddling {
      reach.id == id and reach.first == first and columns.is_in(reach.last, right_of(s))
    })
}

spec fn are_joined(strips: [Strip], first_columns: [Int], columns: Columns) -> Bool {
  first_columns.size == strips.size + 1 and first_columns[0] == 0 and every k, strip in strips {
    0 <= first_columns[k] < first_columns[k + 1] <= columns.rights.size
      and strip.right == columns.rights[first_columns[k + 1] - 1]
  }
}

spec fn are_strips_of(strip_of_column: [u16], first_columns: [Int]) -> Bool {
  every column, k in strip_of_column {
    k + 1 < first_columns.size and first_columns[k] <= column < first_columns[k + 1]
  }
}

spec fn Reach.enters(self, strip_of_column: [u16], k: Int) -> Bool {
  max(@first, @last) < strip_of_column.size
    and strip_of_column[@first] < k <= strip_of_column[@last]
}

// Whether it's listed with each strip before `end` that it enters.
spec fn Reach.is_entered(
  self,
  strip_of_column: [u16],
  ids: [u32],
  strips: [u16],
  end: Int,
) -> Bool {
  every k in 0..end {
    if @enters(strip_of_column, k) {
      any i in 0..min(ids.size, strips.size) { ids[i] == @id and strips[i] == k }
    }
  }
}

proof fn a_known_segment_is_handed_out(
  plan: Plan,
  columns: Columns,
  strip_of_column: [u16],
  survey: Survey,
  at: Int,
  s: Segment,
  id: u32,
) {
  require are_joined(plan.strips, plan.first_columns, columns)
  require strip_of_column.size == columns.rights.size,
    are_strips_of(strip_of_column, plan.first_columns)
  require 0 <= at < min(plan.starting.size, plan.entering.size),
    identical(plan.starting[at], survey.starting)
  require every reach in survey.straddling {
    every k in 0..1 << 16 {
      if reach.enters(strip_of_column, k) { plan.entering[at].holds(k, reach.id) }
    }
  }

  require survey.knows(columns, s, id)

  claim plan.hands_out(s, id)

  prove every k, strip in plan.strips {
    if left_of(s) < strip.right and right_of(s) >= strip.left { plan.gives(k, id) }
  } by {
    prove every column, own in strip_of_column {
      (if columns.is_in(column, left_of(s)) { own <= k })
        and if columns.is_in(column, right_of(s)) { own >= k }
    } by {
      strips_are_in_order(plan, columns, k + 1, own)
      strips_are_in_order(plan, columns, own + 1, k)
    }
  }
}

proof fn strips_are_in_order(plan: Plan, columns: Columns, k: Int, later: Int) {
  require are_joined(plan.strips, plan.first_columns, columns), k >= 0, later <= plan.strips.size

  claim if k <= later { plan.first_columns[k] <= plan.first_columns[later] }
}
