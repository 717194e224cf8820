import ../tests/pieces { pieces_of }

test "a piece is clear only if it keeps away from the stairs within the strip" {
  stairs = pieces_of([Segment(-5, -5, 15, 15), Segment(0, 10, 10, 20), Segment(0, 30, 10, 20)])
  (segment, is_clear) = each(
    (Segment(2, 3, 8, 17), true),
    (Segment(5, -9, 5, 4), true),
    (Segment(0, 40, 10, 21), true),
    (Segment(5, 12, 15, 12), true),  // This crosses the first stair, but beyond the strip.
    (Segment(2, 3, 8, 18), false),
    (Segment(5, -9, 5, 5), false),
    (Segment(1, 40, 2, 0), false),
  )

  expect clear_of_stairs(Strip { left: 0, right: 10 }, stairs, pieces_of([segment])) == [is_clear]
}

test "a point on a stair isn't clear, though rounding puts it 2^-21 away" {
  // This was the worst of a hundred million random tries.
  stair = Segment(i32.min_value(), i32.min_value(), -393_278_375, 2_147_294_779)
  point = Segment(-557_882_288, 1_744_298_992, -557_882_288, 1_744_298_992)
  strip = Strip { left: -1_029_513_540, right: stair.end.x }
  expect strip.owns(stair, point)
  expect clear_of_stairs(strip, pieces_of([stair]), pieces_of([point])) == [false]
}
