// Turns the pairs that the search found into the list that callers get.

import parallel
import ./exact
import ./geometry { Segment }
import ./intersection { Intersection, meeting }
import ./pairs { Key, Pairs, id_of_second, place_of_first }

// This is all zeros, so a long list of it is fresh memory that only the threads ever write to.
const blank = Intersection { first: 0, second: 0, meeting: :cross(exact.blank) }

pub fn list_intersections(segments: [Segment], found: Pairs) -> List<Intersection> {
  bounds = found.bounds()
  var all = List.filled(bounds[found.blocks.count], blank)
  parallel.parts(edit all, bounds, (block, edit part) => {
    describe(segments, block << found.blocks.bits, found.sorted_keys(block), edit part)
  })

  all
}

// Writes an intersection for each key of the block that starts with segment `base`.
fn describe(segments: [Segment], base: Int, keys: [Key], edit out: [Intersection]) {
  for at, key in keys {
    if keys.get(at + 16) is some(later) { segments.prefetch(id_of_second(later)) }
    (first, second) = (u32(base + place_of_first(key)), id_of_second(key))
    found =
      meeting(segments[first], segments[second]) else panic("the search only finds pairs that meet")

    out[at] = Intersection { first, second, meeting: found }
  }
}
