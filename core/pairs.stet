// Collects the pairs of segments that meet, in any order, and gives them back sorted.

import cpu/filters { append_selected_u32 }
import cpu/simd512
import sorted/numbers
import ./batch { Batch, Blocks }
import ./geometry { Segment, contact }

// What the search has already found out about how two segments meet. It's a number so that it can
// be chosen in a vector's lanes. The ends are those of the pair's first segment, pointing right.
pub type Kind = u32

pub const crossing: Kind = 0
pub const left_end: Kind = 1  // They touch at this end.
pub const right_end: Kind = 2
pub const both_ends: Kind = left_end | right_end  // They're the same segment, which isn't a point.
pub const other: Kind = 4

pub spec fn is_kind_of(kind: Kind, first: Segment, second: Segment) -> Bool {
  match contact(first, second) {
    :apart => false
    :cross(_) => kind == crossing
    :touch(point) => (kind == left_end and point == first.start)
      or (kind == right_end and point == first.end)
      or kind == other
    :overlap(stretch) => (kind == both_ends and stretch == first == second) or kind == other
  }
}

pub const lanes = 16

// A pair in a block, as one number. From the top, it has the first segment's place in the block,
// the second's id and the kind, so sorting the numbers sorts the pairs.
pub type Key = u64

const kind_bits = 3

pub inline fn place_of_first(key: Key) -> Int { Int(key >> (32 + kind_bits)) }

pub inline fn id_of_second(key: Key) -> u32 { u32.wrap(key >> kind_bits) }

pub inline fn kind_of(key: Key) -> Kind { u32(key & ((1 << kind_bits) - 1)) }

// The key without its kind.
pub inline fn pair_of(key: Key) -> Int { Int(key >> kind_bits) }

// This many pairs are gathered before they're sorted into blocks, while they're still in the cache.
const batch_size = 1 << 15

// The newest pairs are the first `waiting` items of `ids`, `other_ids` and `kinds`.
pub type Pairs {
  pub readonly blocks: Blocks,
  batches: List<Batch<Key>> = [],
  waiting: Size = 0,
  ids: List<u32> = [],
  other_ids: List<u32> = [],
  kinds: List<Kind> = [],
}

pub spec fn Pairs.has(self, id: u32, other_id: u32) -> Bool {
  @stores(min(id, other_id), max(id, other_id))
}

pub spec fn Pairs.stores(self, first: u32, second: u32) -> Bool {
  opaque

  (any at in 0..@waiting { @is_waiting(at, first, second) })
    or any each in @batches { is_in_batch(each, @blocks, first, second) }
}

spec fn Pairs.is_waiting(self, at: Int, first: u32, second: u32) -> Bool {
  0 <= at < min(min(@ids.size, @other_ids.size), @kinds.size)
    and min(@ids[at], @other_ids[at]) == first
    and max(@ids[at], @other_ids[at]) == second
    and @kinds[at] <= other
}

spec fn is_in_batch(keys: Batch<Key>, blocks: Blocks, first: u32, second: u32) -> Bool {
  any key: Key {
    keys.holds(first >> blocks.bits, key) and is_key_of(key, blocks, first, second)
  }
}

pub spec fn is_key_of(key: Key, blocks: Blocks, first: u32, second: u32) -> Bool {
  opaque

  place_of_first(key) == blocks.place_of(first) and id_of_second(key) == second
}

pub spec fn Pairs.has_all(self, others: Pairs) -> Bool {
  every first: u32 {
    every second: u32 {
      if others.stores(first, second) { @stores(first, second) }
    }
  }
}

pub fn Pairs.new(blocks: Blocks) -> Pairs { Pairs { blocks } }

pub fn Pairs.add(edit self, id: u32, other_id: u32, kind: Kind) {
  claim @has_all(old self) and if kind <= other { @has(id, other_id) }

  if @waiting == @ids.size { @make_room() }
  (@ids[@waiting], @other_ids[@waiting], @kinds[@waiting]) = (id, other_id, kind)
  @waiting += 1
}

// Adds the pair in each lane that `chosen` has a bit for.
pub inline fn Pairs.add_lanes(
  edit self,
  ids: [u32; lanes],
  other_ids: [u32; lanes],
  kinds: [Kind; lanes],
  chosen: u16,
) {
  proved require every kind in kinds { kind <= other }

  claim every k in 0..lanes {
    if has_bit(chosen, k) { @has(ids[k], other_ids[k]) }
  }

  claim @has_all(old self)

  if @waiting + lanes > @ids.size { @make_room() }

  _ = append_selected_u32(ids, chosen, edit @ids, @waiting)
  _ = append_selected_u32(other_ids, chosen, edit @other_ids, @waiting)
  @waiting = append_selected_u32(kinds, chosen, edit @kinds, @waiting)
}

pub fn Pairs.add_all(edit self, take others: List<Pairs>) {
  claim @has_all(old self) and every more in old others { @has_all(more) }

  for more in take others { @absorb(more) }
}

fn Pairs.absorb(edit self, take more: Pairs) {
  require more.blocks == @blocks

  claim @has_all(old more) and @has_all(old self)

  for at in 0..more.waiting { @add(more.ids[at], more.other_ids[at], more.kinds[at]) }

  @batches.append(take more.batches)
}

fn Pairs.make_room(edit self) {
  claim @has_all(old self)

  if @ids.size >= batch_size { return @sort_waiting() }

  size = max(@ids.size * 8, 64)
  @ids.grow_to(size, 0)
  @other_ids.grow_to(size, 0)
  @kinds.grow_to(size, 0)
}

fn Pairs.sort_waiting(edit self) {
  claim @has_all(old self) and @waiting == 0

  @batches.push(batch_of(@blocks, @ids[..@waiting], @other_ids[..@waiting], @kinds[..@waiting]))
  @waiting = 0
}

simd fn batch_of(blocks: Blocks, ids: [u32], other_ids: [u32], kinds: [Kind]) -> Batch<Key> {
  require ids.size == other_ids.size == kinds.size

  claim every at, kind in kinds {
    if kind <= other {
      is_in_batch(result, blocks, min(ids[at], other_ids[at]), max(ids[at], other_ids[at]))
    }
  }

  simd512.enable()
  buckets = List.filled_by(ids.size, at => blocks.holding(min(ids[at], other_ids[at])))
  keys = List.filled_by(ids.size, at => {
    key_of(blocks, min(ids[at], other_ids[at]), max(ids[at], other_ids[at]), kinds[at])
  })

  Batch.of(keys, buckets, blocks.count)
}

inline fn key_of(blocks: Blocks, first: u32, second: u32, kind: Kind) -> Key {
  claim if kind <= other {
    is_key_of(result, blocks, first, second) and kind_of(result) == kind
  }

  (((u64(blocks.place_of(first)) << 32) | second) << kind_bits) | kind
}

// Makes the pairs ready to be read.
pub fn Pairs.finish(take self) -> Pairs {
  claim result.has_all(old self)

  if @waiting > 0 { @sort_waiting() }
  Pairs { blocks: @blocks, batches: take @batches }
}

// Returns where each block's pairs start in the whole sorted list, and where the last one's end.
pub fn Pairs.bounds(self) -> List<Int> {
  require @waiting == 0

  batch.collected_bounds(@batches, @blocks.count)
}

// Returns the pairs whose first segment is in this block, in order.
pub fn Pairs.sorted_keys(self, block: Int) -> List<Key> {
  require @waiting == 0

  claim every first: u32 {
    every second: u32 {
      if @stores(first, second) and first >> @blocks.bits == block {
        any key in result { is_key_of(key, @blocks, first, second) }
      }
    }
  }

  var keys = batch.collect(@batches, block)
  numbers.sort_u64s(edit keys)
  keys
}
