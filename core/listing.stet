// Turns the pairs that the search found into the list that callers get.
//
// It doesn't take the search's word: each pair is checked against the caller's own segments.

import masks
import parallel
import cpu/filters
import cpu/simd512
import ./exact
import ./fractions as reducing { Fractions, capacity }
import ./geometry { Point, Segment, has_end, points_left, rightward }
import ./intersection { Intersection, meeting }
import ./pairs { Key, Kind, Pairs, lanes, id_of_second, kind_of, place_of_first }

// This is all zeros, so a long list of it is fresh memory that only the threads ever write to.
const blank = Intersection { first: 0, second: 0, meeting: :cross(exact.blank) }

pub fn list_intersections(segments: [Segment], found: Pairs) -> List<Intersection> {
  bounds = found.bounds()
  var all = List.filled(bounds[found.blocks.count], blank)
  parallel.parts(edit all, bounds, (block, edit part) => {
    keys = found.sorted_keys(block)
    if pairs.has_repeats(keys) { panic("the search finds each pair once") }
    describe(segments, u32(block << found.blocks.bits), keys, edit part)
  })

  all
}

// Pairs are written this many at a time, and one kind at a time, since a branch on the kind would
// often be mispredicted.
const chunk_size = 1024

// Some of a block's keys. `base` is the id of the block's first segment.
data Chunk { segments: [Segment], base: u32, keys: [Key] }

inline fn Chunk.first(self, at: u32) -> u32 { u32(@base + place_of_first(@keys[at])) }

inline fn Chunk.second(self, at: u32) -> u32 { id_of_second(@keys[at]) }

// Writes an intersection for each key of the block that starts with segment `base`.
fn describe(segments: [Segment], base: u32, keys: [Key], edit all: [Intersection]) {
  var fractions = Fractions(), ends = List<Point>()
  for k in 0..keys.size.ceil_div(chunk_size) {
    chunk = Chunk { segments, base, keys: keys.chunk_up_to(k, chunk_size) }
    edit out = all.chunk_up_to(k, chunk_size)
    touches = select(chunk.keys, pairs.left_end, pairs.right_end)
    if ends.is_empty() and not touches.is_empty() {
      ends = ends_of(segments[base..=base + place_of_first(keys[keys.size - 1])])
    }

    write_touches(chunk, ends, touches, edit out)
    write_copies(chunk, select(chunk.keys, pairs.both_ends, pairs.both_ends), edit out)
    for at in select(chunk.keys, pairs.other, pairs.other) { out[at] = work_out(chunk, at) }
    crossings = select(chunk.keys, pairs.crossing, pairs.crossing)
    write_crossings(chunk, crossings, edit fractions, edit out)
  }
}

// Returns the places of the keys whose kind is in `least..=most`.
simd fn select(keys: [Key], least: Kind, most: Kind) -> List<u32> {
  require keys.size <= chunk_size

  simd512.enable()
  var places = List.filled(keys.size + lanes, u32(0))
  var count = 0, start = 0
  while start + lanes <= keys.size {
    var row = [u32(0); lanes], kinds = [u32(0); lanes]
    for k in 0..lanes {
      (row[k], kinds[k]) = (u32(start + k), kind_of(keys[start + k]))
    }

    chosen = masks.bitmask_x16(k => (least <= kinds[k]) & (kinds[k] <= most))
    count = filters.append_selected_u32(row, chosen, edit places, count)
    start += lanes
  }

  for at in start..keys.size {
    places[count] = u32(at)
    count += Int(least <= kind_of(keys[at]) <= most)
  }

  places.truncate(count)
  places
}

fn write_touches(chunk: Chunk, ends: [Point], places: [u32], edit out: [Intersection]) {
  require out.size == chunk.keys.size

  for at in places { chunk.segments.prefetch(chunk.second(at)) }
  for at in places {
    (key, first, second) = (chunk.keys[at], chunk.first(at), chunk.second(at))
    point = ends[2 * place_of_first(key) + kind_of(key) - pairs.left_end]
    if not has_end(chunk.segments[second], point) { misreported() }
    out[at] = Intersection { first, second, meeting: :touch(point) }
  }
}

// Returns each segment's left end and then its right.
fn ends_of(segments: [Segment]) -> List<Point> {
  var ends = List.filled(2 * segments.size, Point { x: 0, y: 0 })
  for k, segment in segments {
    flip = Int(points_left(segment))
    (ends[2 * k + flip], ends[2 * k + 1 - flip]) = (segment.start, segment.end)
  }

  ends
}

fn write_copies(chunk: Chunk, places: [u32], edit out: [Intersection]) {
  for at in places {
    (first, second) = (chunk.first(at), chunk.second(at))
    stretch = rightward(chunk.segments[first])
    other = chunk.segments[second]
    if not (has_end(other, stretch.start) and has_end(other, stretch.end)) { misreported() }
    out[at] = Intersection { first, second, meeting: :overlap(stretch) }
  }
}

fn write_crossings(
  chunk: Chunk,
  places: [u32],
  edit fractions: Fractions,
  edit out: [Intersection],
) {
  require out.size == chunk.keys.size

  for at in places { chunk.segments.prefetch(chunk.second(at)) }
  for group in places.chunks(capacity) {
    for slot, at in group {
      fractions.put(slot, chunk.segments[chunk.first(at)], chunk.segments[chunk.second(at)])
    }

    fractions.reduce(group.size)
    for slot, at in group {
      (first, second) = (chunk.first(at), chunk.second(at))
      if fractions.point(slot, chunk.segments[first], chunk.segments[second]) is some(point) {
        out[at] = Intersection { first, second, meeting: :cross(point) }
      } else {
        out[at] = work_out(chunk, at)
      }
    }
  }
}

// This is the slow way, which suits any pair.
fn work_out(chunk: Chunk, at: u32) -> Intersection {
  (first, second) = (chunk.first(at), chunk.second(at))
  found = meeting(chunk.segments[first], chunk.segments[second]) else misreported()
  Intersection { first, second, meeting: found }
}

fn misreported() -> never {
  panic("the search only finds pairs that meet, where it says they do")
}
