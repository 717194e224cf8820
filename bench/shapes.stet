// Large drawings to time the package on.

import crossings { Segment }
import random { Rng }
import ./sheets

type Shape =
  | map  // Parcels that are each a closed ring, under roads in towns and lines across the sheet.
  | illustration  // Short strokes in no order, and patches of hatching.
  | scatter  // Short strokes, spread evenly, with about one crossing for each.
  | wide  // The same, over the whole range of coordinates.
  | roads  // Winding polylines, crowded into a few towns.
  | hatching  // Long parallel diagonals whose boxes overlap, and short strokes across them.
  | rings  // Nested diamonds, which meet only at their own corners.
  | fan  // Lines between two columns, each crossing a few of its neighbors.
  | grid  // Every horizontal line crosses every vertical one.
  | tangle  // Long random lines, of which about a quarter of the pairs cross.
  | star  // Every line passes through one point.
  | steep  // Parallel lines that are too long and close for floats to tell apart, in one column.
  | shallow  // The same, turned on its side.
  | leaning  // Such lines side by side, which lean too far for a strip to part them.
  // Long lines that overlap or are copies, beside a row of dashes that makes many strips.
  | bundles
  // Long lines that overlap, below a tall picture whose every column of pixels fills a strip.
  | raster
  | markers    // The map, with a dot beside a road for every eight segments.
  | sheaf      // A narrow fan of lines, which all reach the cells of a long row of dots.
  | addresses  // One line, and copies of a dot beside it.
  | trips      // Copies of one line, which go there and back by turns.
  | junction   // Copies of those lines and that dot, and of a line that crosses them.

const most_segments = 40_000_000

// Says what `draw_named` accepts, after a program's own line of usage.
pub fn log_usage() {
  Log.line("SHAPE is one from bench/shapes.stet, and SEGMENTS is at most {most_segments}.")
}

// Returns the drawing that a command line asks for, or none if there's no such shape or size.
pub fn draw_named(name: Str, count: Str) -> List<Segment>? {
  shape = try Shape.from_name(name)
  size = try count.to_int()
  if 0 <= size <= most_segments { draw(shape, size) } else { none }
}

fn draw(shape: Shape, size: Size) -> List<Segment> {
  var rng = random.new(1)
  match shape {
    :map => sheets.map(edit rng, size)
    :illustration => sheets.illustration(edit rng, size)
    :scatter => scatter(edit rng, size, size.isqrt() * 500)
    :wide => scatter(edit rng, size, 1_900_000_000)
    :roads => roads(edit rng, size)
    :hatching => List.filled_by(size, k => {
      x = rng.below(size)
      if k % 4 == 0 {
        line(x, x + 8 * k, x + 9, x + 8 * k - 9)
      } else {
        line(x, x + 8 * k, x + size, x + size + 8 * k)
      }
    })
    :rings => List.filled_by(size, k => {
      radius = 1 + k / 4
      line([radius, -radius][k % 2], 0, 0, [radius, -radius][k / 2 % 2])
    })
    :fan => List.filled_by(size, k => line(0, 10 * k, 1000, 50 * k + rng.below(300)))
    :grid => List.filled_by(size, k => if k % 2 == 0 {
      line(-1, k, size, k)
    } else {
      line(k, -1, k, size)
    })
    :tangle => List.filled_by(size, _ => {
      line(rng.below(1 << 20), rng.below(1 << 20), rng.below(1 << 20), rng.below(1 << 20))
    })
    :star => List.filled_by(size, k => line(-k, k - size, k + 1, size - k + 1))
    :steep => List.filled_by(size, k => line(0, k, 1, k + 1_000_000_000))
    :shallow => List.filled_by(size, k => line(k, 0, k + 1_000_000_000, 1))
    :leaning => List.filled_by(size, k => line(k, 0, k + 100_000_000, 1_000_000_000))
    :bundles => List.filled_by(size, k => match k / size.isqrt() {
      0 => line(-k, 0, size + k, 0)
      1 => line(0, 1, size, 1)
      else => line(k, 2 + k, k + 1, 2 + k)
    })
    :raster => List.filled_by(size, k => {
      width = size / 16_000 + 1
      (x, y) = (k % width, 1 + k / width * 2)
      if k < size.isqrt() { line(-k, 0, width + k, 0) } else { line(x, y, x, y + 1) }
    })
    :markers => sheets.marked_map(edit rng, size)
    :sheaf => List.filled_by(size, k => {
      if k < size.isqrt() { line(0, 0, 2_000_000_000, k + 1) } else { line(k, 0, k, 0) }
    })
    :addresses => List.filled_by(size, k => if k == 0 { road } else { address })
    :trips => List.filled_by(size, k => [road, road_back][k % 2])
    :junction => List.filled_by(size, k => [road, side_road, address, road_back][k % 4])
  }
}

const road = Segment(0, 0, 10, 1)
const road_back = Segment(10, 1, 0, 0)
const side_road = Segment(1, -1, 2, 1)
const address = Segment(4, 0, 4, 0)

fn line(x0: Int, y0: Int, x1: Int, y1: Int) -> Segment {
  Segment(i32(x0), i32(y0), i32(x1), i32(y1))
}

fn scatter(edit rng: Rng, size: Size, radius: Int) -> List<Segment> {
  reach = radius / (size.isqrt() + 40) * 9 / 2
  List.filled_by(size, _ => {
    (x, y) = (rng.between(-radius, radius), rng.between(-radius, radius))
    line(x, y, x + rng.between(-reach, reach), y + rng.between(-reach, reach))
  })
}

fn roads(edit rng: Rng, size: Size) -> List<Segment> {
  spread = F64(size.isqrt() * 300)
  towns = List.filled_by(12, _ => (rng.below(1 << 26), rng.below(1 << 26)))
  var x = 0, y = 0, dx = 0, dy = 0
  List.filled_by(size, k => {
    if k % 50 == 0 {
      (town_x, town_y) = towns[rng.below(towns.size)]
      x = town_x + ((rng.normal() * spread).to_int() else panic("it's finite"))
      y = town_y + ((rng.normal() * spread).to_int() else panic("it's finite"))
      (dx, dy) = (rng.between(-1500, 1500), rng.between(-1500, 1500))
    }

    (dx, dy) = (dx + rng.between(-200, 200), dy + rng.between(-200, 200))
    (x, y) = (x + dx, y + dy)
    line(x - dx, y - dy, x, y)
  })
}
