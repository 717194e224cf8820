test "the table finds the column that a search does" (segments: List<Segment>, xs: List<i32>) {
  columns = Columns(segments, segments.size / each(1, 3))
  beside_boundaries =
    columns.rights.flat_map(right => [right - 1, right].filter_map(x => i32.of(x)))
  for x in xs + beside_boundaries + [i32.min_value()] {
    expect columns.holding(x) == columns.rights.count(right => right <= x)
  }
}
