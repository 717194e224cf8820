# Notes

## Rules that must always hold
1. Every two segments that have a point in common are reported exactly once, even when they meet on a strip's boundary, and no others are.
2. Crossing, touching and overlapping are told apart exactly, never by a result that rounding could have changed, however near the miss and however large the coordinates.
3. A point that's reported lies exactly on both segments.
4. The list and its order are the same at any thread count.
5. A segment's cut points are all the places inside it where it's crossed or touched, or where an overlap begins or ends. Each is listed once, in order from its start to its end.
6. A drawing with few intersections is quick, whatever its shape. No drawing makes the package compare every segment with every other, unless they really meet. A network's time also goes with the total length of its routes, and never with the segments times the vertices.
7. Two edges of a network have nothing in common but a vertex that ends both, and no vertex lies inside an edge, not even a loose one.
8. Every segment survives in a network as an unbroken route from its own start to its own end, which never strays more than half a unit from it in x or in y.
9. A network and its orders are the same at any thread count.
10. With loose dots, adding or removing a dot never changes the shape of any line.
11. Every dot is a vertex, at its own place, whether or not it's loose.
12. A program or a library that uses the package as README.md shows is proved and released with no extra step, flag or edit, whichever calls it makes.
13. A network's time and memory never go with the square of the number of copies in a drawing. A copy is a segment with the same two ends as another, either way round, anywhere in the list.

## Other rules
- A float may be used only where it can't change an answer: its sign counts beyond a proved bound on its rounding, and anything closer is worked out in integers.
- A segment that's a single point touches whatever it lies on, including a copy of itself. It never crosses or overlaps.
- `cut_points` panics if an intersection names a segment that isn't in the list, and `along` panics if it's asked for one.
- `cut_points` doesn't check that its intersections came from these segments. Stale ones give points that aren't on them.
- The cell of a whole point (X, Y) is every place with X − 1/2 ≤ x < X + 1/2 and Y − 1/2 ≤ y < Y + 1/2. Whether a segment reaches one is decided exactly, for any coordinates.
- A network's vertices are the whole points whose cells hold an end or a crossing, sorted by x and then y.
- A dot is a segment that's a single point, and any other is a line. If the caller leaves the dots loose, a vertex is loose when its cell holds no end of a line and no crossing. The choice is for the whole drawing, and changes no vertex or vertex's number.
- A dot's route is its own vertex. A line's is every vertex that isn't loose and whose cell holds a point of it, in order from its start to its end. A loose vertex joins it only where it lies exactly on the straight step between two of those (rule 7).
- An edge is two vertices that follow each other in a route, with the lower first. Edges are listed once each, sorted.
- An edge's sources are the segments whose routes use it, in rising order, each marked forward or backward.
- The edges around a vertex are ordered by the angle at which they leave it, from +x through +y.
- Asking a network about a segment, an edge or a vertex that doesn't exist panics.
