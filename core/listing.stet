// Turns the pairs that the search found into the list that callers get.
//
// It doesn't take the search's word: each pair is checked against the caller's own segments.

part proofs/listing

import masks
import parallel
import cpu/filters
import cpu/simd512
import ./exact
import ./fractions as reducing { Fractions, capacity }
import ./geometry { Point, Segment, has_end, points_left, rightward }
import ./intersection { Intersection, are_sorted, meeting }
import ./pairs { Key, Kind, Pairs, lanes, id_of_second, kind_of, place_of_first }

// This is all zeros, so a long list of it is fresh memory that only the threads ever write to.
const blank = Intersection { first: 0, second: 0, meeting: :cross(exact.blank) }

pub fn list_intersections(segments: [Segment], found: Pairs) -> List<Intersection> {
  require segments.size <= found.blocks.count << found.blocks.bits

  claim are_sorted(result) and every each in result { each.is_true_of(segments) }
  claim every first: u32 {
    every second: u32 {
      if first < segments.size and found.stores(first, second) { is_listed(result, first, second) }
    }
  }

  bounds = found.bounds()
  if bounds[0] != 0 or bounds.size != found.blocks.count + 1 { panic("the blocks fill the list") }

  var all = List.filled(bounds[found.blocks.count], blank)
  parallel.parts(edit all, bounds, (block, edit part) => {
    invariant every k in 0..block {
      lists_block(segments, found, k, all[bounds[k]..bounds[k + 1]])
    }

    list_block(segments, found, block, edit part)
  })

  proof blocks_make_the_list(segments, found, bounds, all, found.blocks.count)
  all
}

pub spec fn is_listed(all: [Intersection], first: Int, second: Int) -> Bool {
  any each in all { each.first == first and each.second == second }
}

fn list_block(segments: [Segment], found: Pairs, block: Int, edit out: [Intersection]) {
  claim lists_block(segments, found, block, out)

  keys = found.sorted_keys(block)
  base = u32(block << found.blocks.bits)
  if not are_distinct_pairs(keys, base, 1 << found.blocks.bits) {
    panic("the search finds each pair once")
  }

  describe(segments, base, keys, edit out)
  proof keys_make_a_block(segments, found, block, keys, out)
}

// Whether each key is of a later pair than the last, which has a segment of the block first.
simd fn are_distinct_pairs(keys: [Key], base: u32, block_size: Int) -> Bool {
  claim if result { are_keys_in_order(keys, base, block_size, keys.size) }

  var faults = 0
  for key in keys {
    faults += Int(
      (place_of_first(key) >= block_size) | (base + place_of_first(key) >= id_of_second(key))
    )
  }

  for at in 1..keys.size {
    faults += Int(pairs.pair_of(keys[at]) <= pairs.pair_of(keys[at - 1]))
  }

  faults == 0
}

// Pairs are written this many at a time, and one kind at a time, since a branch on the kind would
// often be mispredicted.
const chunk_size = 1024

// Some of a block's keys. `base` is the id of the block's first segment.
data Chunk { segments: [Segment], base: u32, keys: [Key] }

inline fn Chunk.first(self, at: u32) -> u32 { u32(@base + place_of_first(@keys[at])) }

inline fn Chunk.second(self, at: u32) -> u32 { id_of_second(@keys[at]) }

// Writes an intersection for each key of the block that starts with segment `base`.
fn describe(segments: [Segment], base: u32, keys: [Key], edit all: [Intersection]) {
  require all.size == keys.size

  claim every at, key in keys { describes(all[at], segments, base, key) }

  var fractions = Fractions(), ends = List<Point>(), start: Size = 0
  while start < keys.size {
    end = min(start + chunk_size, keys.size)
    chunk = Chunk { segments, base, keys: keys[start..end] }
    edit out = all[start..end]
    touches = select(chunk.keys, pairs.left_end, pairs.right_end)
    if ends.is_empty() and not touches.is_empty() {
      ends = ends_of(segments, base, place_of_first(keys[keys.size - 1]) + 1)
    }

    write_touches(chunk, ends, touches, edit out)
    write_copies(chunk, select(chunk.keys, pairs.both_ends, pairs.both_ends), edit out)
    write_others(chunk, select(chunk.keys, pairs.other, u32.max_value()), edit out)
    crossings = select(chunk.keys, pairs.crossing, pairs.crossing)
    write_crossings(chunk, crossings, edit fractions, edit out)
    start = end
  }
}

// Returns the places of the keys whose kind is in `least..=most`.
simd fn select(keys: [Key], least: Kind, most: Kind) -> List<u32> {
  require keys.size <= chunk_size

  claim has_selected(keys, least, most, keys.size, result, result.size)

  simd512.enable()
  var places = List.filled(keys.size + lanes, u32(0))
  var count = 0, start = 0
  while start + lanes <= keys.size {
    invariant 0 <= start <= keys.size and has_selected(keys, least, most, start, places, count)

    var row = [u32(0); lanes], kinds = [u32(0); lanes]
    for k in 0..lanes {
      (row[k], kinds[k]) = (u32(start + k), kind_of(keys[start + k]))
    }

    chosen = masks.bitmask_x16(k => (least <= kinds[k]) & (kinds[k] <= most))
    count = filters.append_selected_u32(row, chosen, edit places, count)
    start += lanes
  }

  for at in start..keys.size {
    places[count] = u32(at)
    count += Int(least <= kind_of(keys[at]) <= most)
  }

  places.truncate(count)
  places
}

fn write_touches(chunk: Chunk, ends: [Point], places: [u32], edit out: [Intersection]) {
  require out.size == chunk.keys.size
  proved require are_ends(ends, chunk.segments, chunk.base)

  claim chunk.has_written(old out, places, out)

  for at in places { chunk.segments.prefetch(chunk.second(at)) }
  for at in places {
    (key, first, second) = (chunk.keys[at], chunk.first(at), chunk.second(at))
    point = ends[2 * place_of_first(key) + Int(kind_of(key) == pairs.right_end)]
    if not has_end(chunk.segments[second], point) { misreported() }
    out[at] = Intersection { first, second, meeting: :touch(point) }
  }
}

// Returns the left end and then the right of each of `count` segments, from `base` on.
fn ends_of(segments: [Segment], base: u32, count: Size) -> List<Point> {
  claim are_ends(result, segments, base)

  var ends = List.filled(2 * count, Point { x: 0, y: 0 })
  for k, segment in segments[base..base + count] {
    flip = Int(points_left(segment))
    (ends[2 * k + flip], ends[2 * k + 1 - flip]) = (segment.start, segment.end)
  }

  ends
}

fn write_copies(chunk: Chunk, places: [u32], edit out: [Intersection]) {
  claim chunk.has_written(old out, places, out)

  for at in places {
    (first, second) = (chunk.first(at), chunk.second(at))
    stretch = rightward(chunk.segments[first])
    other = chunk.segments[second]
    is_copy = has_end(other, stretch.start) and has_end(other, stretch.end)
    if not is_copy or stretch.start == stretch.end { misreported() }
    out[at] = Intersection { first, second, meeting: :overlap(stretch) }
  }
}

fn write_others(chunk: Chunk, places: [u32], edit out: [Intersection]) {
  claim chunk.has_written(old out, places, out)

  for at in places { out[at] = work_out(chunk, at) }
}

fn write_crossings(
  chunk: Chunk,
  places: [u32],
  edit fractions: Fractions,
  edit out: [Intersection],
) {
  require out.size == chunk.keys.size

  claim chunk.has_written(old out, places, out)

  for at in places { chunk.segments.prefetch(chunk.second(at)) }
  var done: Size = 0
  while done < places.size {
    group = places[done..].first_items(capacity)
    for slot, at in group {
      fractions.put(slot, chunk.segments[chunk.first(at)], chunk.segments[chunk.second(at)])
    }

    fractions.reduce(group.size)
    for slot, at in group {
      (first, second) = (chunk.first(at), chunk.second(at))
      if fractions.point(slot, chunk.segments[first], chunk.segments[second]) is some(point) {
        out[at] = Intersection { first, second, meeting: :cross(point) }
      } else {
        out[at] = work_out(chunk, at)
      }

      prove chunk.is_written(out, at)
    }

    done += group.size
  }
}

// This is the slow way, which suits any pair.
fn work_out(chunk: Chunk, at: u32) -> Intersection {
  claim at < chunk.keys.size and describes(result, chunk.segments, chunk.base, chunk.keys[at])

  (first, second) = (chunk.first(at), chunk.second(at))
  found = meeting(chunk.segments[first], chunk.segments[second]) else misreported()
  Intersection { first, second, meeting: found }
}

fn misreported() -> never {
  panic("the search only finds pairs that meet, where it says they do")
}
