# Notes

## Rules that must always hold
1. Every two segments that have a point in common are reported exactly once, even when they meet on a strip's boundary, and no others are. A point that's reported lies exactly on both.
2. Crossing, touching and overlapping are told apart exactly, however near the miss and however large the coordinates, and so is whether a segment reaches a cell. A float may be used only where it can't change an answer: its sign counts beyond a proved bound on its rounding, and anything closer is worked out in integers.
3. The list of intersections, a network, and every order in them are the same at any thread count.
4. A segment's cut points are all the places inside it where it's crossed or touched, or where an overlap begins or ends. Each is listed once, in order from its start to its end.
5. A drawing with few intersections is quick, whatever its shape. No drawing makes the package compare every segment with every other, unless they really meet. A network's time also goes with the total length of its routes, but never with the segments times the vertices, and neither its time nor its memory goes with the square of the number of copies, wherever they are in the list.
6. Two edges of a network have nothing in common but a vertex that ends both, and no vertex lies inside an edge, not even a loose one.
7. Every segment survives in a network as an unbroken route from its own start to its own end, which never strays more than half a unit from it in x or in y. So every dot is a vertex, at its own place, whether or not it's loose.
8. With loose dots, adding or removing a dot never changes the shape of any line.
9. A program or a library that uses the package as README.md shows is proved and released with no extra step, flag or edit, whichever calls it makes.

## Other rules
- A segment that's a single point touches whatever it lies on, including a copy of itself. It never crosses or overlaps.
- `cut_points` panics if an intersection names a segment that isn't in the list, and `along` panics if it's asked for one.
