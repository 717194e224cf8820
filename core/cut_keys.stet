// Turns a block's cuts into numbers that sort them by segment, and nearly in order along each.

part proofs/cut_keys

import cpu/simd512
import ./batch { Blocks }
import ./clipping { lesser }
import ./exact { ExactPoint, comes_before }
import ./geometry { Segment, Share }
import ./intersection { Intersection }
import ./mentions { Mention, id_of, is_mention, lookahead, point_of }

// From the top, a key has its segment's place in the block, a spare bit, roughly how many steps the
// cut is from the segment's start, and its mention. The spare bit keeps two segments from tying.
pub type Key = Int

type Bits = Int where 0 <= it < 63

pub type Layout { blocks: Blocks, mention_bits: Bits, step_bits: Bits, place_shift: Bits }
  where step_bits <= 30
    and place_shift == mention_bits + step_bits + 1
    and blocks.bits + place_shift <= 63

pub fn Layout.new(blocks: Blocks, found: [Intersection]) -> Layout {
  claim result.has_room_for(found)

  mention_bits = mentions.bits_for(found)
  step_bits = min(62 - blocks.bits - mention_bits, 30)
  Layout { blocks, mention_bits, step_bits, place_shift: mention_bits + step_bits + 1 }
}

pub spec fn Layout.has_room_for(self, found: [Intersection]) -> Bool {
  every mention: Mention {
    if is_mention(found, mention) { mention < 1 << @mention_bits }
  }
}

inline fn Layout.most_steps(self) -> Int { (1 << @step_bits) - 1 }

pub inline fn Layout.mention(self, key: Key) -> Mention { key & ((1 << @mention_bits) - 1) }

pub inline fn Layout.place(self, key: Key) -> Int { key >> @place_shift }

// Whether two sorted keys are too close to say which cut comes first.
pub spec fn Layout.ties(self, key: Key, next: Key) -> Bool {
  next >> @mention_bits <= (key >> @mention_bits) + 1
}

pub inline fn Layout.is_tie(self, key: Key, next: Key) -> Bool {
  claim result == @ties(key, next)

  (next >> @mention_bits) - (key >> @mention_bits) <= 1
}

// A point on the segment at a place in the block.
pub spec data Cut { place: Int, point: ExactPoint }

// The cut that a mention is of, or none if its point isn't on its segment.
pub spec fn Layout.cut_of(
  self,
  segments: [Segment],
  found: [Intersection],
  mention: Mention,
) -> Cut? {
  opaque

  if not is_mention(found, mention) or mention >= 1 << @mention_bits { return none }
  (place, point) = (@blocks.place_of(id_of(found, mention)), point_of(found, mention))
  if place < segments.size and point.could_cut(segments[place]) {
    Cut { place, point }
  } else {
    none
  }
}

// Whether a key has its cut's place, and its steps to within a quarter of being rounded down.
pub spec fn Layout.is_key_of(self, segments: [Segment], key: Key, cut: Cut) -> Bool {
  opaque

  0 <= key < 1 << 63
    and 0 <= cut.place < segments.size
    and cut.place == @place(key)
    and cut.point.could_cut(segments[cut.place])
    and are_steps_to(@steps(key), @most_steps(), segments[cut.place], cut.point)
}

pub spec fn Layout.is_made_from(
  self,
  segments: [Segment],
  found: [Intersection],
  key: Key,
  mention: Mention,
) -> Bool {
  opaque

  if @cut_of(segments, found, mention) is some(cut) {
    @is_key_of(segments, key, cut) and @mention(key) == mention
  } else {
    true
  }
}

// Cuts are gathered from memory this many at a time, and then measured in vectors.
const group_size = 80

// Each cut is about `along / whole` of the way along the segment at that place in the block.
data Group {
  places: [u32; group_size] = [0; group_size],
  alongs: [Int; group_size] = [0; group_size],
  wholes: [Int; group_size] = [0; group_size],
}

// Turns mentions into keys. `segments` is the block that they cut.
pub fn Layout.make_keys(self, segments: [Segment], found: [Intersection], edit keys: [Key]) {
  claim every at in 0..keys.size { @is_made_from(segments, found, keys[at], (old keys)[at]) }

  var group = Group {}, start: Size = 0
  for mention in keys.first_items(lookahead) { mentions.prefetch(found, mention) }
  while start < keys.size {
    invariant every at in 0..start { @is_made_from(segments, found, keys[at], (old keys)[at]) }
    invariant every at in start..keys.size { keys[at] == (old keys)[at] }

    end = min(start + group_size, keys.size)
    @gather(segments, found, keys[start..], edit group)
    @measure(group, edit keys[start..end])
    prove every at in start..end { @is_made_from(segments, found, keys[at], (old keys)[at]) } by {
      spec k = at - start
      a_key_is_made(
        self,
        segments,
        found,
        keys[at],
        (old keys)[at],
        group.places[k],
        group.alongs[k],
        group.wholes[k],
      )
    }

    start = end
  }
}

simd fn Layout.gather(
  self,
  segments: [Segment],
  found: [Intersection],
  rest: [Mention],
  edit group: Group,
) {
  claim every k in 0..min(rest.size, group_size) {
    @is_gathered(segments, found, rest[k], group.places[k], group.alongs[k], group.wholes[k])
  }

  for k in 0..min(rest.size, group_size) {
    if rest.get(k + lookahead) is some(later) { mentions.prefetch(found, later) }
    place = @blocks.place_of(id_of(found, rest[k]))
    (along, whole) = narrow_share(segments[place], point_of(found, rest[k]))
    (group.places[k], group.alongs[k], group.wholes[k]) = (place, along, whole)
  }
}

// A vector can't hold an i128, so this drops as many low bits as it takes to fit in an Int.
inline fn narrow_share(segment: Segment, point: ExactPoint) -> (Int, Int) {
  claim if point.could_cut(segment) { is_about_share(result.0, result.1, segment, point) }

  if point.denominator < 1 << 30 {
    (from, at, to) = exact.on_one_axis(segment, point)
    denominator = Int.wrap(point.denominator)
    offset = Int.wrap(at) -% from *% denominator
    proof if point.could_cut(segment) {
      prove 0 < denominator == point.denominator
        and min(from, to) * denominator <= at <= max(from, to) * denominator
    }

    return (max(offset, 0 -% offset), (to - from).abs() *% denominator)
  }

  Share { along, whole } = exact.share_along(segment, point)
  dropped = 18 * (Int(whole >= 1 << 62) + Int(whole >= 1 << 80))
  (Int.wrap(along >> dropped), Int.wrap(whole >> dropped))
}

simd fn Layout.measure(self, group: Group, edit keys: [Key]) {
  require keys.size <= group_size

  claim every k in 0..keys.size {
    @is_measured(keys[k], group.places[k], group.alongs[k], group.wholes[k], (old keys)[k])
  }

  simd512.enable()
  for k in 0..keys.size {
    keys[k] = @key(group.places[k], group.alongs[k], group.wholes[k], keys[k])
  }
}

// The claim shows that this never wraps, and a guard would keep it from being vectorized.
inline fn Layout.key(self, place: u32, along: Int, whole: Int, mention: Mention) -> Key {
  claim @is_measured(result, place, along, whole, mention)

  steps = steps_along(along, whole, @most_steps())
  proof if @can_measure(place, along, whole, mention) {
    fields_read_back(self, place, steps, mention)
  }

  (Int(place) <<% @place_shift) +% (Int(steps) <<% @mention_bits) +% mention
}

inline fn steps_along(along: Int, whole: Int, most: Int) -> i32 {
  i32(lesser((F64(along) / F64(whole)).abs(), 1.0) * F64(most))
}
