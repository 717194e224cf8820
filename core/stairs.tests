import ../tests/pieces { pieces_of }
import ./batch { Blocks }

const band = Strip { left: 0, right: 10 }

fn ids_in(take found: Pairs) -> List<(Int, u32)> {
  found.finish().sorted_keys(0).map(key => (pairs.place_of_first(key), pairs.id_of_second(key)))
}

test "a steep line doesn't keep the lines that it crosses from being stairs" {
  var found = Pairs(Blocks.of(5))
  var pieces = pieces_of([
    Segment(0, 0, 10, 99),
    Segment(-5, 1, 15, 2),
    Segment(0, 5, 10, 6),
    Segment(4, 5, 4, 7),
  ])

  remove_stairs(band, edit pieces, edit found)
  expect pieces.map(piece => piece.id) == [0, 3]
  expect ids_in(found) == [(0, 1), (0, 2), (2, 3)]
}

test "copies of one line are all stairs, and each overlaps the others" {
  var found = Pairs(Blocks.of(5)), pieces = pieces_of(List.filled(3, Segment(0, 0, 30, 1)))
  remove_stairs(band, edit pieces, edit found)
  expect pieces.is_empty()
  expect ids_in(found) == [(0, 1), (0, 2), (1, 2)]
}

test "overlapping spans are the strip's if either starts on its left boundary" {
  starts: List<i32> = [each(-1, 0), each(-2, 0), each(-3, 0)]
  var found = Pairs(Blocks.of(5)), pieces = pieces_of(starts.map(x => Segment(x, x, 30, 30)))
  if each(true, false) {
    remove_stairs(band, edit pieces, edit found)
  } else {
    remove_spanning(band, edit pieces, edit found)
  }

  all: List<(Int, u32)> = [(0, 1), (0, 2), (1, 2)]
  expect ids_in(found) == all.filter(((i, j)) => starts[i] == 0 or starts[j] == 0)
}

test "in a strip with no ends inside it, spanning lines meet each other and its left boundary" {
  var found = Pairs(Blocks.of(5))
  var pieces = pieces_of([
    Segment(0, 0, 10, 9),
    Segment(0, 4, 10, 5),
    // This touches the first on the right boundary, which the next strip owns.
    Segment(0, 8, 10, 9),
    Segment(0, 3, 0, 5),
    Segment(-7, 0, 0, 8),
  ])

  remove_spanning(band, edit pieces, edit found)
  expect pieces.map(piece => piece.id) == [3, 4]
  expect ids_in(found) == [(0, 1), (1, 3), (2, 4)]
}
