// Finds the vertices whose cells each segment reaches.
//
// In a strip, a piece is tried against the vertices that are level with it. If there are too many,
// and it spans the strip, it may be one of the stairs, among which each vertex is placed by
// bisection. The other pieces go on to the strip's two halves. Each of those has an end in the
// strip or meets a stair, so long lines are only handed on as often as they meet others.

import parallel
import ./cell
import ./geometry { Point, Segment }
import ./groups { Groups, Pile }
import ./height { height_at }
import ./piece { Piece }
import ./plan { Plan }
import ./search { Tuning }
import ./stairs { places_of_stairs }
import ./strip { Strip, whole_plane }
import ./terms

// A vertex, and its place in the list of them all.
data Site { point: Point, number: Int }

// The numbers of the vertices that have been found for each segment, in no order.
type Visits = Pile<Int>

// A thread takes this many pieces or vertices at a time.
const portion = 1 << 14

// Returns a group for each segment, with the numbers of its vertices from its start to its end.
pub fn find_routes(
  segments: [Segment],
  vertices: [Point],
  tuning: Tuning = Tuning {},
) -> Groups<Int> {
  PlainRouter {}.routes(segments, vertices, tuning)
}

// What the search asks about a vertex. The defaults are the plain answers: every vertex is wanted,
// and a piece reaches it by reaching its cell.
//
// Other answers have to suit bisection. A piece that passes below one vertex has to pass below
// those over it too, and so do the stairs under that piece. The same goes for passing above.
//
// Threads ask these, so each says `uses nothing`. Only an importer notices if one doesn't.
pub trait Router {
  wants(self, _number: Int) -> Bool uses nothing { true }

  reaches(self, piece: Piece, vertex: Point) -> Bool uses nothing {
    cell.reaches(piece.segment, vertex)
  }

  passes_below(self, piece: Piece, vertex: Point) -> Bool uses nothing {
    cell.passes_below(piece.segment, vertex)
  }

  passes_above(self, piece: Piece, vertex: Point) -> Bool uses nothing {
    cell.passes_above(piece.segment, vertex)
  }
}

data PlainRouter {}

PlainRouter is Router

// Returns a group for each segment, with the wanted vertices that it reaches, in order.
pub fn Router.routes(self, segments: [Segment], vertices: [Point], tuning: Tuning) -> Groups<Int> {
  plan = Plan(segments, tuning.strip_size)
  var visits = Visits.new(segments.size)
  visits.add_each(plan.strips.size, 1, (k, edit found) => {
    strip = plan.strips[k]
    first = count_left_of(vertices, strip.left)
    own = vertices[first..count_left_of(vertices, strip.right)]
    var sites = List.filled_by(own.size, at => Site { point: own[at], number: first + at })
    sites.retain(site => @wants(site.number))
    if sites.is_empty() { return }
    parallel.sort_by_int(edit sites, site => site.point.y)
    pieces = bottom_up(search.gather(segments, plan.ids_in(k), strip))
    @visit_strip(own, sites, pieces, tuning.patience, edit found)
  })

  visits.into_groups(0, (id, edit route) => sort_route(segments[id], vertices, edit route))
}

pub inline fn sort_route(segment: Segment, vertices: [Point], edit route: [Int]) {
  route.sort_with((a, b) => cell.is_earlier(segment, vertices[a], vertices[b]))
}

// In this order, one piece looks at much the same sites as the last, which are in the cache.
fn bottom_up(take pieces: List<Piece>) -> List<Piece> {
  parallel.sort_by_int(edit pieces, piece => piece.segment.start.y)
  pieces
}

fn count_left_of(vertices: [Point], x: Int) -> Int { vertices.partition_point(each => each.x < x) }

// Adds the visits of these pieces to a strip's vertices. `vertices` has them from left to right,
// and `sites` has those that are wanted from bottom to top.
fn Router.visit_strip(
  self,
  vertices: [Point],
  sites: [Site],
  nearby: [Piece],
  patience: Size,
  edit visits: Visits,
) {
  if sites.is_empty() { return }
  strip = Strip { left: vertices[0].x, right: Int(vertices[vertices.size - 1].x) + 1 }
  var pieces = search.pieces_reaching(strip, nearby)
  if strip.right <= strip.left + 1 {
    return visits.add_each(pieces.size, portion, (at, edit found) => {
      @visit_column(sites, pieces[at], edit found)
    })
  }

  @visit_uncrowded(strip, sites, edit pieces, patience, edit visits)
  @visit_stairs(strip, sites, edit pieces, edit visits)
  if pieces.is_empty() { return }

  middle = max(vertices[vertices.size / 2].x, strip.left + 1)
  split = count_left_of(vertices, middle)

  // allow(may-not-terminate): Each half is narrower, and two splits halve the vertices or leave a column.
  visits.add_each(2, 1, (half, edit found) => {
    own = if half == 0 { vertices[..split] } else { vertices[split..] }
    own_sites = sites.filter(site => Int(site.point.x >= middle) == half)
    @visit_strip(own, own_sites, pieces, patience, edit found)
  })
}

// In a single column, the cells that a piece reaches are neighbors, so no try is wasted.
fn Router.visit_column(self, sites: [Site], piece: Piece, edit visits: Visits) {
  bottom = min(piece.segment.start.y, piece.segment.end.y)
  below = sites.partition_point(site => site.point.y < bottom or @passes_above(piece, site.point))
  for site in sites[below..] {
    if not @reaches(piece, site.point) { break }
    visits.add(piece.id, site.number)
  }
}

// Adds the visits of the pieces that have few vertices level with them, and removes those pieces.
// It makes at most `patience` tries for each piece and each vertex.
fn Router.visit_uncrowded(
  self,
  strip: Strip,
  sites: [Site],
  edit pieces: List<Piece>,
  patience: Size,
  edit visits: Visits,
) {
  if pieces.is_empty() { return }
  allowance = patience * (pieces.size + sites.size) / pieces.size
  ranges = parallel.map(pieces, piece => level_with(strip, sites, piece.segment, allowance))
  visits.add_each(pieces.size, portion, (at, edit found) => {
    (from, to) = ranges[at] else return
    piece = pieces[at]
    for site in sites[from..to] {
      if @reaches(piece, site.point) { found.add(piece.id, site.number) }
    }
  })

  keep_places(edit pieces, at => ranges[at] is none)
}

// Returns the range of the sites that are level with a piece, or none if there are more than
// `most`.
inline fn level_with(strip: Strip, sites: [Site], segment: Segment, most: Int) -> (Int, Int)? {
  (bottom, top) = rows_within(strip, segment)
  from = sites.partition_point(site => site.point.y < bottom)
  if sites.get(from + most) is some(last) and last.point.y <= top { return none }

  var to = from
  while to < sites.size and sites[to].point.y <= top { to += 1 }
  (from, to)
}

// Returns bounds on the y of the cells that a piece reaches in a strip. They may not be tight.
inline fn rows_within(strip: Strip, segment: Segment) -> (Int, Int) {
  claim every center: Point {
    if strip.left <= center.x < strip.right and cell.reaches(segment, center) {
      result.0 <= center.y <= result.1
    }
  }

  Segment { start, end } = segment
  entry = if start.x < strip.left { height_at(segment, strip.left - 1).whole } else { start.y }
  exit = if end.x > strip.right { height_at(segment, strip.right).whole } else { end.y }
  proof a_height_bounds_the_cells(segment, strip.left - 1, entry)
  proof a_height_bounds_the_cells(segment, strip.right, exit)
  (min(entry, exit), Int(max(entry, exit)) + 1)
}

// A cell that's uphill from x is no lower than the segment is at x, and one downhill is no higher.
proof fn a_height_bounds_the_cells(s: Segment, x: Int, floor: Int) {
  spec run = s.end.x - s.start.x
  spec is_floor = floor * run <= terms.height_times_run(s, x - s.start.x) < (floor + 1) * run

  claim every center: Point {
    if is_floor and center.x != x and cell.reaches(s, center) {
      if (x < center.x) == (s.start.y <= s.end.y) {
        floor <= center.y
      } else {
        center.y <= floor + 1
      }
    }
  }
}

// Adds the visits of as many spanning pieces as don't cross each other, and removes those pieces.
fn Router.visit_stairs(
  self,
  strip: Strip,
  sites: [Site],
  edit pieces: List<Piece>,
  edit visits: Visits,
) {
  // The first column's cells stick out to the left, and the stairs have to be in order there too.
  if strip.left == whole_plane.left { return }
  places = places_of_stairs(Strip { ..strip, left: strip.left - 1 }, pieces)
  if places.is_empty() { return }

  stairs = places.map(at => pieces[at])
  visits.add_each(sites.size, portion, (at, edit found) => {
    site = sites[at]
    below = stairs.partition_point(stair => @passes_below(stair, site.point))
    for stair in stairs[below..] {
      if @passes_above(stair, site.point) { break }
      found.add(stair.id, site.number)
    }
  })

  var is_stair = List.filled(pieces.size, false)
  for at in places { is_stair[at] = true }
  keep_places(edit pieces, at => not is_stair[at])
}

inline fn keep_places(edit pieces: List<Piece>, is_kept: fn(Int) -> Bool) {
  var kept = List<Piece>()
  for at, piece in pieces {
    if is_kept(at) { kept.push(piece) }
  }

  pieces = kept
}
