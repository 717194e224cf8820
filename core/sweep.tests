import ../tests/pieces { pieces_of }
import ./batch { Blocks }
import ./geometry { Segment }

const band = Strip { left: 0, right: 1 << 31 }

// Returns how many of the segments a sweep finishes before it gives up.
fn count_finished(segments: [Segment]) -> Int {
  var pieces = pieces_of(segments)
  var found = Pairs(Blocks.of(segments.size))
  sweep(band, edit pieces, 16, edit found)
  segments.size - pieces.size
}

fn parallels(count: Size, width: i32, height: i32, spacing: i32) -> List<Segment> {
  List.filled_by(count, k => Segment(0, i32(k) * spacing, width, i32(k) * spacing + height))
}

test "a sweep gives up on parallels that are plainly apart, if their boxes overlap" {
  expect count_finished(parallels(2000, 9000, 9000, 2)) <= 32
}

test "a sweep gives up on parallels that each leave a few dozen others in doubt" {
  expect count_finished(parallels(2000, 1_000_000_000, 40, 1)) <= 256
}

test "a sweep doesn't finish even one of the parallels that leave all the others in doubt" {
  expect count_finished(parallels(2000, 1, 1_000_000_000, 1)) == 0
}

test "a sweep gives up on copies whose pairs belong to another strip" {
  expect count_finished(List.filled(2000, Segment(-1, 0, 1000, 0))) <= 32
}

test "a sweep doesn't give up on pieces that are sparse, or that really meet" {
  star = List.filled_by(300, k => Segment(0, i32(k), 1000, i32(1000 - k)))
  segments = each(parallels(2000, 9000, 20, 2), parallels(300, 1000, 1000, 0), star)
  expect count_finished(segments) == segments.size
}
