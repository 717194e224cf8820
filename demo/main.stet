// Cuts a five-pointed star into edges that meet only at their ends, as a program would before it
// filled the shape.

import crossings { ExactPoint, Segment }

fn main() {
  star = [
    Segment(0, 6, 10, 6),
    Segment(10, 6, 2, 0),
    Segment(2, 0, 5, 10),
    Segment(5, 10, 8, 0),
    Segment(8, 0, 0, 6),
    Segment(4, 6, 12, 6),  // This stray stroke runs along part of the first.
  ]

  found = crossings.intersections(star)
  for each in found {
    how = match each.meeting {
      :cross(point) => "cross at {point}"
      :touch(point) => "touch at {point}"
      :overlap(stretch) => "overlap from {stretch.start} to {stretch.end}"
    }

    Console.print("{each.first} and {each.second} {how}")
  }

  // The same place is always the same ExactPoint, so a Set finds the corners that edges share.
  cuts = crossings.cut_points(star, found)
  var corners = Set<ExactPoint>()
  for k, segment in star {
    path = [ExactPoint.of(segment.start)] + cuts.along(k) + [ExactPoint.of(segment.end)]
    corners.extend(path)
    Console.print("{k}: {path.map(point => "{point}").join(" -> ")}")
  }

  Console.print("{corners.size} corners")
}
