# Notes

## Open questions
- **How wide is an "integer endpoint"?** SPEC.md doesn't say. A coordinate is any `i32`, which holds the globe to about a centimeter, and lets every crossing be a fraction of `i128`s. Wider coordinates would need big integers in the results.
- **Is a shared endpoint a touch?** It's taken to be, so each joint of a polyline is reported. The package isn't told which segments are neighbors.
- **Is a segment's own end a cut point?** It's taken not to be, since cutting there would leave a piece of no length.
- **Should `cut_points` refuse intersections that came from other segments?** It's taken not to. So a caller who moves segments and reuses the old list gets points that aren't on them, with no warning. Checking each point would make every call slower.
- **May "exact arithmetic" use floats where they can't change an answer?** It's taken to. A float's sign is used only beyond a proved bound on its rounding, and anything closer is worked out in integers.

## Rules that must always hold
1. Every two segments that have a point in common are reported exactly once, even when they meet on a strip's boundary, and no others are.
2. Crossing, touching and overlapping are told apart exactly, never by a result that rounding could have changed, however near the miss and however large the coordinates.
3. A point that's reported lies exactly on both segments.
4. The list and its order are the same at any thread count.
5. A segment's cut points are all the places inside it where it's crossed or touched, or where an overlap begins or ends. Each is listed once, in order from its start to its end.
6. A drawing with few intersections is quick, whatever its shape. No drawing makes the package compare every segment with every other, unless they really meet.

## Other rules
- A segment that's a single point touches whatever it lies on, including a copy of itself. It never crosses or overlaps.
- `cut_points` panics if an intersection names a segment that isn't in the list, and `along` panics if it's asked for one.
