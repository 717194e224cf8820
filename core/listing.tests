import sim
import tasks
import ./batch { Blocks }

// The first two touch at the first one's right end, and the third meets neither.
const drawn: List<Segment> = [Segment(0, 0, 4, 4), Segment(4, 4, 9, 0), Segment(0, 1, 1, 9)]

// Whether the listing panics if the search says that the first segment meets these others.
fn is_refused(others: [(u32, Kind)]) -> Bool {
  var found = Pairs(Blocks.of(drawn.size))
  for (id, kind) in others { found.add(0, id, kind) }
  finished = found.finish()
  _ = tasks.isolated(() => list_intersections(drawn, finished)) catch _ { return true }
  false
}

test "a pair that doesn't meet is never listed, whatever the search says of it" {
  sim.allow_panics(1)
  kind = each(pairs.crossing, pairs.left_end, pairs.right_end, pairs.both_ends, pairs.other)
  expect is_refused([(2, kind)])
}

test "a touch is listed only once, and only at the end where it is" {
  sim.allow_panics(3)
  expect not is_refused([(1, pairs.right_end)])
  expect is_refused([(1, pairs.left_end)])
  expect is_refused([(1, pairs.both_ends)])
  expect is_refused([(1, pairs.right_end), (1, pairs.other)])
}
