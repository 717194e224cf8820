// Random drawings that are full of awkward cases.

import crossings { Point, Segment }
import random { Rng }

pub type Style =
  | tiny_grid  // Most segments share ends, overlap, are vertical or are single points.
  | short_strokes
  | long_strokes
  | few_columns  // Ends have only a few different x coordinates.
  | hatching     // Nearly parallel lines, with short strokes among them.
  | star         // Many lines pass through one point that isn't whole.
  | extremes     // Coordinates are at or near the ends of their range.
  | full_range
  | near_misses  // Long segments meet or miss by a hair, which floats can't see.
  | in_line      // Long segments lie along a few close parallels, where floats are furthest out.

pub fn drawing(style: Style, seed: Int, size: Size) -> List<Segment> {
  var rng = random.new(seed)
  scale = rng.below(1 << rng.between(10, 29))
  List.filled_by(size, _ => {
    (x0, y0, x1, y1) = stroke(style, scale, edit rng)
    if rng.below(2) == 0 {
      Segment(i32(x0), i32(y0), i32(x1), i32(y1))
    } else {
      Segment(i32(x1), i32(y1), i32(x0), i32(y0))
    }
  })
}

// The same drawing, shuffled together with three dots on or beside each segment.
pub fn dotted_drawing(style: Style, seed: Int, size: Size) -> List<Segment> {
  var rng = random.new(seed), segments = drawing(style, seed, size)
  for k in 0..3 * size {
    place = point_near(segments[k % size], edit rng)
    segments.push(Segment { start: place, end: place })
  }

  rng.shuffle(edit segments)
  segments
}

// A dotted drawing, shuffled together with copies of its segments that go either way round.
pub fn copied_drawing(style: Style, seed: Int, size: Size, copy_count: Size) -> List<Segment> {
  var rng = random.new(seed)
  originals = dotted_drawing(style, seed, size)
  var segments = originals + List.filled_by(copy_count, _ => {
    Segment { start, end } = originals[rng.below(originals.size)]
    if rng.below(2) == 0 { Segment { start, end } } else { Segment { start: end, end: start } }
  })

  rng.shuffle(edit segments)
  segments
}

// A third of these are exactly on the segment, and the rest are less than a unit away in x and y.
fn point_near(s: Segment, edit rng: Rng) -> Point {
  (dx, dy) = (Int(s.end.x) - s.start.x, Int(s.end.y) - s.start.y)
  whole = if rng.below(3) == 0 { max(dx.gcd(dy), 1) } else { 60 }
  along = i128(rng.between(0, whole))
  Point { x: i32(s.start.x + dx * along / whole), y: i32(s.start.y + dy * along / whole) }
}

fn stroke(style: Style, scale: Int, edit rng: Rng) -> (Int, Int, Int, Int) {
  match style {
    :tiny_grid => four(() => rng.between(-3, 3))
    :short_strokes => short_stroke(edit rng)
    :long_strokes => four(() => rng.between(-40, 40))
    :few_columns => (rng.below(3) * 5, rng.between(-20, 20), rng.below(3) * 5, rng.between(-20, 20))
    :hatching => {
      if rng.below(3) == 0 { return short_stroke(edit rng) }
      (left, right, lift) = (-rng.below(20), rng.below(20), rng.between(-15, 15))
      (left, left + lift, right, right + lift + rng.below(2))
    }
    :star => {
      (x, y) = (rng.between(-6, 6), rng.between(-6, 6))
      (x, y, 1 - x, 1 - y)
    }
    :extremes => four(() => [-(1 << 31), -1, (1 << 31) - 3][rng.below(3)] + rng.below(3))
    :full_range => four(() => rng.between(-(1 << 31), (1 << 31) - 1))
    :near_misses => {
      (start, end) = (near_lattice(scale, edit rng), near_lattice(scale, edit rng))
      (start.0, start.1, end.0, end.1)
    }
    :in_line => {
      (run, rise, lift) = (13 + scale % 5, 11 + scale % 7, rng.below(2) - (1 << 31))
      count = if scale % 2 == 0 { 1 << 22 } else { 250_000_000 }
      (from, to) = (rng.below(count), rng.below(count))
      (from * run - (1 << 31), from * rise + lift, to * run - (1 << 31), to * rise + lift)
    }
  }
}

// A point at or beside a corner of a slanted lattice.
fn near_lattice(scale: Int, edit rng: Rng) -> (Int, Int) {
  (i, j) = (rng.between(-2, 2), rng.between(-1, 1))
  (i * scale + j * (scale / 7) + rng.below(2), i * (scale / 3) + j * scale + rng.below(2))
}

fn short_stroke(edit rng: Rng) -> (Int, Int, Int, Int) {
  (x, y) = (rng.between(-15, 15), rng.between(-15, 15))
  (x, y, x + rng.below(5), y + rng.between(-4, 4))
}

fn four(next: fn() -> Int) -> (Int, Int, Int, Int) { (next(), next(), next(), next()) }
