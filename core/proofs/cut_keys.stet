// Shows that rounding can only put two cuts in the wrong order if their keys tie.

part of cut_keys

spec fn Layout.steps(self, key: Key) -> Int {
  (key >> @mention_bits) - ((key >> @place_shift) << (@step_bits + 1))
}

spec fn is_about_floor(steps: Int, most: Int, along: Int, whole: Int, slack: Int) -> Bool {
  0 <= steps <= most
    and (8 * steps - slack) * whole <= 8 * along * most <= (8 * steps + 8 + slack) * whole
}

spec fn are_steps_to(steps: Int, most: Int, s: Segment, point: ExactPoint) -> Bool {
  opaque

  is_about_floor(steps, most, exact.distance(s, point), exact.length(s) * point.denominator, 2)
}

spec fn is_shortened(along: Int, whole: Int, full_along: Int, full_whole: Int) -> Bool {
  0 <= along <= whole
    and 0 < whole < 1 << 62
    and ((along == full_along and whole == full_whole)
      or (whole >= 1 << 44 and along == full_along >> 18 and whole == full_whole >> 18)
      or (whole >= 1 << 44 and along == full_along >> 36 and whole == full_whole >> 36))
}

spec fn is_about_share(along: Int, whole: Int, s: Segment, point: ExactPoint) -> Bool {
  opaque

  is_shortened(along, whole, exact.distance(s, point), exact.length(s) * point.denominator)
}

spec fn Layout.is_gathered(
  self,
  segments: [Segment],
  found: [Intersection],
  mention: Mention,
  place: u32,
  along: Int,
  whole: Int,
) -> Bool {
  opaque

  if @cut_of(segments, found, mention) is some(cut) {
    place == cut.place
      and place < segments.size
      and is_about_share(along, whole, segments[place], cut.point)
  } else {
    true
  }
}

spec fn Layout.packed(self, place: Int, steps: Int, mention: Mention) -> Key {
  (place << @place_shift) + (steps << @mention_bits) + mention
}

spec fn Layout.can_measure(self, place: u32, along: Int, whole: Int, mention: Mention) -> Bool {
  place < 1 << @blocks.bits
    and 0 <= along <= whole
    and 0 < whole < 1 << 62
    and 0 <= mention < 1 << @mention_bits
}

spec fn Layout.is_measured(
  self,
  key: Key,
  place: u32,
  along: Int,
  whole: Int,
  mention: Mention,
) -> Bool {
  opaque

  if @can_measure(place, along, whole, mention) {
    key == @packed(place, steps_along(along, whole, @most_steps()), mention)
  }
}

proof fn a_key_is_made(
  layout: Layout,
  segments: [Segment],
  found: [Intersection],
  key: Key,
  mention: Mention,
  place: u32,
  along: Int,
  whole: Int,
) {
  require layout.is_gathered(segments, found, mention, place, along, whole)
  require layout.is_measured(key, place, along, whole, mention)

  claim layout.is_made_from(segments, found, key, mention)

  if layout.cut_of(segments, found, mention) is some(cut) {
    spec (s, most) = (segments[place], layout.most_steps())
    steps_are_close(along, whole, most)
    spec steps = steps_along(along, whole, most)
    shortening_is_harmless(
      steps,
      most,
      along,
      whole,
      exact.distance(s, cut.point),
      exact.length(s) * cut.point.denominator,
    )
    fields_read_back(layout, place, steps, mention)
  }
}

proof fn steps_are_close(along: Int, whole: Int, most: Int) {
  require 0 <= along <= whole, 0 < whole < 1 << 62, 0 <= most < 1 << 30

  claim is_about_floor(steps_along(along, whole, most), most, along, whole, 1)

  spec fine = 1024 * along * most / whole
  prove 0 <= fine <= 1024 * most
  truncation_is_close(F64(along) / F64(whole), most, fine)
}

proof fn truncation_is_close(share: F64, most: Int, fine: Int) {
  require 0.0 <= share <= 1.000_000_000_001, 0 <= most < 1 << 30, 0 <= fine <= 1024 * most
  require (share * F64(most) - F64(fine) / 1024.0).abs() <= 0.01

  spec steps = i32(lesser(share.abs(), 1.0) * F64(most))

  claim steps >= 0 and 1024 * steps - 128 <= fine < 1024 * steps + 1152
}

proof fn shortening_is_harmless(
  steps: Int,
  most: Int,
  along: Int,
  whole: Int,
  full_along: Int,
  full_whole: Int,
) {
  require most < 1 << 30, is_about_floor(steps, most, along, whole, 1)
  require is_shortened(along, whole, full_along, full_whole)

  claim is_about_floor(steps, most, full_along, full_whole, 2)

  if whole != full_whole {
    spec factor = if whole == full_whole >> 18 { 1 << 18 } else { 1 << 36 }
    prove 0 <= (full_along - along * factor) * most <= factor << 30
  }
}

proof fn fields_read_back(layout: Layout, place: u32, steps: i32, mention: Mention) {
  require place < 1 << layout.blocks.bits, 0 <= steps <= layout.most_steps()
  require 0 <= mention < 1 << layout.mention_bits

  spec key = layout.packed(place, steps, mention)

  claim 0 <= key < 1 << 63
  claim layout.place(key) == place and layout.mention(key) == mention and layout.steps(key) == steps

  spec (per_step, per_place) = (1 << layout.mention_bits, 1 << (layout.step_bits + 1))
  prove 1 << layout.place_shift == per_place * per_step
  prove (place + 1) << layout.place_shift <= 1 << (layout.blocks.bits + layout.place_shift)
  index_splits(place * per_place + steps, mention, per_step)
  index_splits(place, steps * per_step + mention, 1 << layout.place_shift)
}

pub proof fn a_tie_is_on_one_segment(
  layout: Layout,
  segments: [Segment],
  key: Key,
  next: Key,
  cut: Cut,
  next_cut: Cut,
) {
  require layout.is_key_of(segments, key, cut), layout.is_key_of(segments, next, next_cut)
  require key <= next, layout.ties(key, next)

  claim cut.place == next_cut.place
}

// `before` and `after` are any two keys from `key` to `later` that don't tie.
pub proof fn keys_that_dont_tie_are_in_order(
  layout: Layout,
  segments: [Segment],
  key: Key,
  before: Key,
  after: Key,
  later: Key,
  cut: Cut,
  later_cut: Cut,
) {
  require layout.is_key_of(segments, key, cut), layout.is_key_of(segments, later, later_cut)
  require key <= before <= after <= later, not layout.ties(before, after)

  claim cut.place < later_cut.place
    or (cut.place == later_cut.place
      and comes_before(segments[cut.place], cut.point, later_cut.point))

  if cut.place == later_cut.place {
    steps_keep_order(
      layout.steps(key),
      layout.steps(later),
      layout.most_steps(),
      segments[cut.place],
      cut.point,
      later_cut.point,
    )
  }
}

proof fn steps_keep_order(
  steps: Int,
  later_steps: Int,
  most: Int,
  s: Segment,
  point: ExactPoint,
  later: ExactPoint,
) {
  require are_steps_to(steps, most, s, point), are_steps_to(later_steps, most, s, later)
  require point.could_cut(s), later.could_cut(s), later_steps >= steps + 2

  claim comes_before(s, point, later)

  prove exact.length(s) * point.denominator > 0 and exact.length(s) * later.denominator > 0
}
