// Drawings like those that real programs have.

import crossings { Point, Segment }
import math { tau }
import random { Rng }

const parcel_width = 10_000
const road_segments = 50
const town_count = 20

// Half of the segments are the sides of parcels, and half are in roads. A few more are long lines.
pub fn map(edit rng: Rng, size: Size) -> List<Segment> {
  across = (size / 8).isqrt()
  width = (across + 1) * parcel_width
  var segments = List<Segment>()
  add_parcels(edit rng, across, edit segments)
  add_roads(edit rng, size / 2 / road_segments, F64(width), edit segments)
  for k in 0..across / 2 {
    (a, b) = (i32(rng.below(width)), i32(rng.below(width)))
    segments.push(match k % 3 {
      0 => Segment(0, a, i32(width), a)
      1 => Segment(a, 0, a, i32(width))
      else => if k % 2 == 0 { Segment(0, a, i32(width), b) } else { Segment(a, 0, b, i32(width)) }
    })
  }

  segments
}

// The same map, and then a dot for every eight segments, each rounded from a place on a road.
pub fn marked_map(edit rng: Rng, size: Size) -> List<Segment> {
  var segments = map(edit rng, size)
  first_road = 4 * (size / 8).isqrt().pow(2)
  road_size = size / 2 / road_segments * road_segments
  for _ in 0..road_size / 4 {
    Segment { start, end } = segments[first_road + rng.below(road_size)]
    along = rng.float()
    place = point(
      F64(start.x) + along * F64(end.x - start.x),
      F64(start.y) + along * F64(end.y - start.y),
    )
    segments.push(Segment { start: place, end: place })
  }

  segments
}

fn add_parcels(edit rng: Rng, across: Int, edit segments: List<Segment>) {
  xs = List.filled_by(across + 1, k => i32(k * parcel_width + rng.below(parcel_width * 3 / 4)))
  ys = List.filled_by(across + 1, k => i32(k * parcel_width + rng.below(parcel_width * 3 / 4)))
  for row in 0..across {
    for column in 0..across {
      (left, right, bottom, top) = (xs[column], xs[column + 1], ys[row], ys[row + 1])
      segments.extend([
        Segment(left, bottom, right, bottom),
        Segment(right, bottom, right, top),
        Segment(right, top, left, top),
        Segment(left, top, left, bottom),
      ])
    }
  }
}

fn add_roads(edit rng: Rng, count: Int, width: F64, edit segments: List<Segment>) {
  towns = List.filled_by(town_count, _ => {
    (
      width * uniform(edit rng, 0.1, 0.9),
      width * uniform(edit rng, 0.1, 0.9),
      width * uniform(edit rng, 0.01, 0.03),
    )
  })

  for _ in 0..count {
    (town_x, town_y, spread) = towns[rng.below(town_count)]
    var at = point(town_x + rng.normal() * spread, town_y + rng.normal() * spread)
    var heading = rng.float() * tau
    for _ in 0..road_segments {
      heading += uniform(edit rng, -0.4, 0.4)
      segment = stroke(at, heading, uniform(edit rng, 1000.0, 3000.0))
      segments.push(segment)
      at = segment.end
    }
  }
}

const stroke_length = 2000.0

// Four fifths of the segments are strokes, which fill a square. The rest are in patches of hatching
// on a sheet four times as large, so that about a quarter of the patches lie over the strokes.
pub fn illustration(edit rng: Rng, size: Size) -> List<Segment> {
  stroke_count = size / 5 * 4
  width = stroke_length * (F64(stroke_count) * 2.0 / tau).sqrt()  // This gives a crossing for each.
  var segments = List.filled_by(stroke_count, _ => {
    start = point(rng.float() * width, rng.float() * width)
    stroke(start, rng.float() * tau, stroke_length * uniform(edit rng, 0.5, 1.5))
  })

  // Each patch has a cell of a grid to itself.
  across = (size / 5 / 100).isqrt() / 2 + 2
  var cells = List.filled_by(across * across, k => k)
  rng.shuffle(edit cells)
  cell_width = 2.0 * width / F64(across)
  for cell in cells {
    (x, y) = (F64(cell % across) + 0.5, F64(cell / across) + 0.5)
    count = min(rng.between(100, 900), size - segments.size)
    add_patch(edit rng, x * cell_width, y * cell_width, count, edit segments)
  }

  segments
}

// Fills a square around (x, y) with parallel lines.
fn add_patch(edit rng: Rng, x: F64, y: F64, count: Int, edit segments: List<Segment>) {
  length = 20.0 * stroke_length
  angle = uniform(edit rng, 15.0, 75.0).to_radians() * [1.0, -1.0][rng.below(2)]
  (cos, sin) = (angle.cos(), angle.sin())
  for k in 0..count {
    aside = F64(k) / F64(count) - 0.5
    start = point(x - (cos / 2.0 + sin * aside) * length, y - (sin / 2.0 - cos * aside) * length)
    segments.push(stroke(start, angle, length))
  }
}

fn stroke(start: Point, angle: F64, length: F64) -> Segment {
  Segment {
    start,
    end: point(F64(start.x) + length * angle.cos(), F64(start.y) + length * angle.sin()),
  }
}

fn point(x: F64, y: F64) -> Point { Point { x: i32(x.round()), y: i32(y.round()) } }

fn uniform(edit rng: Rng, low: F64, high: F64) -> F64 { low + rng.float() * (high - low) }
