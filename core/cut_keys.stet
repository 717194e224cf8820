// Turns a block's cuts into numbers that sort them by segment, and nearly in order along each.

import cpu/simd512
import ./batch { Blocks }
import ./clipping { greater, lesser }
import ./geometry { Segment }
import ./intersection { Intersection }
import ./mentions { Mention, id_of, lookahead, point_of }

// From the top, a key has its segment's place in the block, a spare bit, roughly how many steps the
// cut is from the segment's start, and its mention. The spare bit keeps two segments from tying.
pub type Key = Int

type Bits = Int where 0 <= it < 63

pub type Layout { blocks: Blocks, mention_bits: Bits, step_bits: Bits, place_shift: Bits }

pub fn Layout.new(blocks: Blocks, found: [Intersection]) -> Layout {
  mention_bits = mentions.bits_for(found)
  step_bits = min(62 - blocks.bits - mention_bits, 30)
  Layout { blocks, mention_bits, step_bits, place_shift: mention_bits + step_bits + 1 }
}

pub inline fn Layout.mention(self, key: Key) -> Mention { key & ((1 << @mention_bits) - 1) }

pub inline fn Layout.place(self, key: Key) -> Int { key >> @place_shift }

// Whether two sorted keys are too close to say which cut comes first.
pub inline fn Layout.is_tie(self, key: Key, next: Key) -> Bool {
  (next >> @mention_bits) - (key >> @mention_bits) <= 1
}

// Cuts are gathered from memory this many at a time, and then measured in vectors.
const group_size = 80

// Each cut's coordinate and its segment's ends, along x, or along y if the segment is vertical.
data Group {
  places: [u32; group_size] = [0; group_size],
  starts: [i32; group_size] = [0; group_size],
  ends: [i32; group_size] = [0; group_size],
  numerators: Wide = Wide {},
  denominators: Wide = Wide {},
}

// i128s in two halves each, since a vector can't hold one.
data Wide { high: [Int; group_size] = [0; group_size], low: [u64; group_size] = [0; group_size] }

inline fn Wide.put(edit self, k: Int, n: i128) { (@high[k], @low[k]) = (Int(n >> 64), u64.wrap(n)) }

// Adding 32 bits at a time keeps a small negative number exact, though its low half is huge.
inline fn Wide.rounded(self, k: Int) -> F64 {
  upper = F64(@high[k]).mul_add(F64(1 << 32), F64(u32(@low[k] >> 32)))
  upper.mul_add(F64(1 << 32), F64(u32.wrap(@low[k])))
}

// Turns mentions into keys. `segments` is the block that they cut.
pub fn Layout.make_keys(self, segments: [Segment], found: [Intersection], edit keys: [Key]) {
  var group = Group {}
  for mention in keys.first_items(lookahead) { mentions.prefetch(found, mention) }
  for start in 0..keys.size by group_size {
    group.gather(segments, found, @blocks, keys[start..])
    @measure(group, edit keys[start..].first_items(group_size))
  }
}

simd fn Group.gather(
  edit self,
  segments: [Segment],
  found: [Intersection],
  blocks: Blocks,
  rest: [Mention],
) {
  for k in 0..min(rest.size, group_size) {
    if rest.get(k + lookahead) is some(later) { mentions.prefetch(found, later) }
    place = blocks.place_of(id_of(found, rest[k]))
    Segment { start, end } = segments[place]
    point = point_of(found, rest[k])
    is_vertical = start.x == end.x
    @places[k] = place
    @starts[k] = if is_vertical { start.y } else { start.x }
    @ends[k] = if is_vertical { end.y } else { end.x }
    @numerators.put(k, if is_vertical { point.y } else { point.x })
    @denominators.put(k, point.denominator)
  }
}

// A distance is off by less than 2^-18, and a step is at least 2^-16. So rounding can only put two
// cuts in the wrong order if their keys tie.
simd fn Layout.measure(self, group: Group, edit keys: [Key]) {
  require keys.size <= group_size

  simd512.enable()
  most_steps = F64((1 << @step_bits) - 1)
  least_length = most_steps / F64(1 << 16)
  for k in 0..keys.size {
    (start, denominator) = (F64(group.starts[k]), group.denominators.rounded(k))
    distance = (-start).mul_add(denominator, group.numerators.rounded(k)).abs()
    length = greater((F64(group.ends[k]) - start).abs(), least_length)
    steps = i32(lesser(distance / (denominator * length), 1.0) * most_steps)
    keys[k] |= (Int(group.places[k]) << @place_shift) | (Int(steps) << @mention_bits)
  }
}
