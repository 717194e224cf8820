// Shows that every pair gets its place in the list, and that every place is written.

part of listing

import ../terms { is_end }

spec fn describes(each: Intersection, segments: [Segment], base: u32, key: Key) -> Bool {
  opaque

  each.first == base + place_of_first(key)
    and each.second == id_of_second(key)
    and if each.first < each.second { each.is_true_of(segments) }
}

spec fn Chunk.is_written(self, out: [Intersection], at: Int) -> Bool {
  0 <= at < min(out.size, @keys.size) and describes(out[at], @segments, @base, @keys[at])
}

// Whether these places are written, and so are all that were before.
spec fn Chunk.has_written(
  self,
  before: [Intersection],
  places: [u32],
  out: [Intersection],
) -> Bool {
  (every at in places { @is_written(out, at) }) and every at in 0..before.size {
    if @is_written(before, at) { @is_written(out, at) }
  }
}

spec fn are_ends(ends: [Point], segments: [Segment], base: u32) -> Bool {
  every at, end in ends {
    base + at / 2 < segments.size and is_end(segments[base + at / 2], end)
  }
}

spec fn has_selected(
  keys: [Key],
  least: Kind,
  most: Kind,
  done: Int,
  places: [u32],
  count: Int,
) -> Bool {
  0 <= count and every at in 0..min(done, keys.size) {
    if least <= kind_of(keys[at]) <= most {
      any k in 0..min(count, places.size) { places[k] == at }
    }
  }
}

spec fn is_of_block(key: Key, base: u32, block_size: Int) -> Bool {
  place_of_first(key) < block_size and base + place_of_first(key) < id_of_second(key)
}

spec fn are_keys_in_order(keys: [Key], base: u32, block_size: Int, count: Int) -> Bool {
  (every key in keys { is_of_block(key, base, block_size) })
    and every at in 1..min(count, keys.size) {
      pairs.pair_of(keys[at - 1]) < pairs.pair_of(keys[at])
    }
}

// Whether these are the pairs whose first segments are in `from..to`.
spec fn lists_range(
  segments: [Segment],
  found: Pairs,
  from: Int,
  to: Int,
  all: [Intersection],
) -> Bool {
  opaque

  are_sorted(all)
    and (every each in all { each.is_true_of(segments) and from <= each.first < to })
    and every first: u32 {
      every second: u32 {
        if from <= first < to and found.stores(first, second) { is_listed(all, first, second) }
      }
    }
}

spec fn lists_block(segments: [Segment], found: Pairs, block: Int, all: [Intersection]) -> Bool {
  lists_range(segments, found, block << found.blocks.bits, (block + 1) << found.blocks.bits, all)
}

proof fn keys_make_a_block(
  segments: [Segment],
  found: Pairs,
  block: Int,
  keys: [Key],
  all: [Intersection],
) {
  spec (base, size) = (block << found.blocks.bits, 1 << found.blocks.bits)

  require 0 <= base < 1 << 32, are_keys_in_order(keys, u32(base), size, keys.size)
  require all.size == keys.size,
    every at, key in keys { describes(all[at], segments, u32(base), key) }
  require every first: u32 {
    every second: u32 {
      if found.stores(first, second) and first >> found.blocks.bits == block {
        any key in keys { pairs.is_key_of(key, found.blocks, first, second) }
      }
    }
  }

  claim lists_block(segments, found, block, all)
}

proof fn blocks_make_the_list(
  segments: [Segment],
  found: Pairs,
  bounds: [Int],
  all: [Intersection],
  count: Int,
) {
  require 0 <= count < bounds.size, bounds[0] == 0
  require every k in 0..count {
    0 <= bounds[k] <= bounds[k + 1] <= all.size
      and lists_block(segments, found, k, all[bounds[k]..bounds[k + 1]])
  }

  claim lists_range(segments, found, 0, count << found.blocks.bits, all[..bounds[count]])
  decreases count

  if count > 0 {
    blocks_make_the_list(segments, found, bounds, all, count - 1)
    spec (earlier, last) = (all[..bounds[count - 1]], all[bounds[count - 1]..bounds[count]])
    ranges_join(
      segments,
      found,
      (count - 1) << found.blocks.bits,
      count << found.blocks.bits,
      earlier,
      last,
    )
  }
}

proof fn ranges_join(
  segments: [Segment],
  found: Pairs,
  middle: Int,
  to: Int,
  earlier: [Intersection],
  later: [Intersection],
) {
  require 0 <= middle <= to, lists_range(segments, found, 0, middle, earlier)
  require lists_range(segments, found, middle, to, later)

  claim lists_range(segments, found, 0, to, earlier + later)
}
