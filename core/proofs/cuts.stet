// Shows that writing sorted keys a tie at a time lists each segment's cuts in order.

part of cuts

import ../terms

spec fn Block.cut(self, key: Key) -> Cut {
  opaque

  claim if -(1 << 63) <= key < 1 << 63 { result.place == @layout.place(key) }

  if not (-(1 << 63) <= key < 1 << 63) { return Cut { place: -1, point: exact.blank } }
  mention = @layout.mention(key)
  point = if mentions.is_mention(@found, mention) { point_of(@found, mention) } else { exact.blank }
  Cut { place: @layout.place(key), point }
}

spec fn Block.is_key(self, key: Key) -> Bool {
  0 <= key < 1 << 63
    and 0 <= @cut(key).place < @segments.size
    and @layout.is_key_of(@segments, key, @cut(key))
}

spec fn Block.is_key_for(self, key: Key, mention: Mention) -> Bool {
  opaque

  @layout.cut_of(@segments, @found, mention) == @cut(key)
}

// Whether one of the first `count` keys is of this cut.
spec fn Block.has_cut(self, keys: [Key], count: Int, place: Int, point: ExactPoint) -> Bool {
  any j in 0..min(count, keys.size) {
    @cut(keys[j]).place == place and @cut(keys[j]).point == point
  }
}

spec fn Block.are_tied(self, keys: [Key], start: Int, end: Int) -> Bool {
  0 <= start < end <= keys.size and every j in start + 1..end { @layout.ties(keys[j - 1], keys[j]) }
}

spec fn Block.is_break(self, keys: [Key], at: Int) -> Bool {
  at == 0 or at == keys.size or (0 < at < keys.size and not @layout.ties(keys[at - 1], keys[at]))
}

spec fn Block.is_whole_tie(self, keys: [Key], start: Int, end: Int) -> Bool {
  @are_tied(keys, start, end) and @is_break(keys, end)
}

spec fn Block.lists_tie(self, keys: [Key], start: Int, end: Int, points: [ExactPoint]) -> Bool {
  opaque

  0 <= start < end <= keys.size
    and 0 <= @cut(keys[start]).place < @segments.size
    and (every j in start..end { points.has(@cut(keys[j]).point) })
    and (every point in points {
      any j in start..end { @cut(keys[j]).point == point }
    })
    and every i in 1..points.size {
      may_follow(@segments[@cut(keys[start]).place], points[i - 1], points[i])
    }
}

// `places` has the segment of each point that's been written for the keys before `at`.
spec fn Block.has_written(self, keys: [Key], at: Int, points: [ExactPoint], places: [Int]) -> Bool {
  opaque

  0 <= at <= keys.size
    and @is_break(keys, at)
    and places.size == points.size
    and (every j in 0..at { is_written(@cut(keys[j]), points, places) })
    and (every i in 0..points.size { @has_cut(keys, at, places[i], points[i]) })
    and every i in 1..points.size { @is_next(places[i - 1], points[i - 1], places[i], points[i]) }
}

spec fn is_written(cut: Cut, points: [ExactPoint], places: [Int]) -> Bool {
  any i in 0..min(points.size, places.size) { places[i] == cut.place and points[i] == cut.point }
}

spec fn Block.is_next(
  self,
  place: Int,
  point: ExactPoint,
  next_place: Int,
  next: ExactPoint,
) -> Bool {
  place != next_place or (0 <= place < @segments.size and may_follow(@segments[place], point, next))
}

// Whether each segment's points are before its bound, and no later segment's are.
spec fn are_ends(bounds: [Int], places: [Int]) -> Bool {
  opaque

  (every i, place in places { 0 <= place < bounds.size - 1 and i < bounds[place + 1] })
    and every k, bound in bounds {
      0 <= bound <= places.size and every i in 0..bound { places[i] < k }
    }
}

spec fn are_filled(bounds: [Int], ends: [Int], count: Int) -> Bool {
  count <= bounds.size == ends.size and every k in 0..count {
    bounds[k] == max(ends[k], if k == 0 { 0 } else { bounds[k - 1] })
  }
}

spec fn extends(more: [Int], places: [Int], place: Int) -> Bool {
  places.size <= more.size and every i in 0..more.size {
    more[i] == if i < places.size { places[i] } else { place }
  }
}

proof fn tied_keys_share_a_segment(block: Block, keys: [Key], start: Int, end: Int) {
  require block.are_ready(keys), block.are_tied(keys, start, end)

  spec place = block.cut(keys[start]).place

  claim 0 <= place < block.segments.size and every j in start..end {
    block.cut(keys[j]).place == place and block.cut(keys[j]).point.could_cut(block.segments[place])
  }

  prove every j in start..end { block.cut(keys[j]).place == place } by {
    if j > start {
      cut_keys.a_tie_is_on_one_segment(
        block.layout,
        block.segments,
        keys[j - 1],
        keys[j],
        block.cut(keys[j - 1]),
        block.cut(keys[j]),
      )
    }
  }
}

// A cut whose key is before a break comes before one whose key is after it.
proof fn a_break_keeps_order(
  block: Block,
  keys: [Key],
  at: Int,
  place: Int,
  point: ExactPoint,
  later: Int,
) {
  require block.are_ready(keys), block.is_break(keys, at), block.has_cut(keys, at, place, point)
  require 0 <= at <= later < keys.size

  spec next = block.cut(keys[later])

  claim place <= next.place and block.is_next(place, point, next.place, next.point)

  prove every j in 0..at {
    block.cut(keys[j]).place <= next.place
      and block.is_next(block.cut(keys[j]).place, block.cut(keys[j]).point, next.place, next.point)
  } by {
    cut_keys.keys_that_dont_tie_are_in_order(
      block.layout,
      block.segments,
      keys[j],
      keys[at - 1],
      keys[at],
      keys[later],
      block.cut(keys[j]),
      next,
    )
  }
}

proof fn a_tie_is_written(
  block: Block,
  keys: [Key],
  start: Int,
  end: Int,
  earlier: [ExactPoint],
  places: [Int],
  points: [ExactPoint],
  more: [Int],
) {
  require block.are_ready(keys), block.is_whole_tie(keys, start, end)
  require block.has_written(keys, start, earlier, places)
  require earlier.size <= points.size, every i in 0..earlier.size { points[i] == earlier[i] }
  require block.lists_tie(keys, start, end, points[earlier.size..])

  spec place = block.cut(keys[start]).place

  require more == places + range_list(earlier.size, points.size).map(_ => place)

  claim block.has_written(keys, end, points, more)
  claim more.size == points.size
    and extends(more, places, place)
    and 0 <= place < block.segments.size
  claim every other in places { other <= place }

  tied_keys_share_a_segment(block, keys, start, end)
  prove places.size == earlier.size and more.size == points.size and extends(more, places, place)

  prove every j in 0..end { is_written(block.cut(keys[j]), points, more) }

  if earlier.size > 0 {
    spec last = earlier.size - 1
    prove every j in start..end {
      block.is_next(places[last], earlier[last], place, block.cut(keys[j]).point)
    } by {
      a_break_keeps_order(block, keys, start, places[last], earlier[last], j)
    }
  }
}

proof fn all_are_listed(
  block: Block,
  keys: [Key],
  points: [ExactPoint],
  places: [Int],
  ends: [Int],
  bounds: [Int],
) {
  require block.has_written(keys, keys.size, points, places), are_ends(ends, places)
  require bounds.size == block.segments.size + 1, are_filled(bounds, ends, bounds.size)

  claim every k in 0..block.segments.size { block.lists(keys, k, points, bounds[k], bounds[k + 1]) }

  prove every k in 0..bounds.size {
    0 <= bounds[k] <= places.size and every i in 0..bounds[k] { places[i] < k }
  }

  prove every k in 0..block.segments.size {
    block.lists(keys, k, points, bounds[k], bounds[k + 1])
  } by {
    prove every i in 0..places.size { (places[i] == k) == (bounds[k] <= i < bounds[k + 1]) }
  }
}

proof fn nearer_is_an_order(segment: Segment, points: [ExactPoint]) {
  require every point in points { point.could_cut(segment) }

  claim is_strict_weak_order(points, (a, b) => is_nearer(segment, a, b))
}

proof fn dedup_keeps_order(s: Segment, points: [ExactPoint]) {
  require points.sorted((a, b) => comes_before(s, a, b))

  spec kept = points.deduped()

  claim every i in 1..kept.size { may_follow(s, kept[i - 1], kept[i]) }
}
