// Finds all intersections among line segments with integer endpoints, without rounding.

pub module

import parallel
import ./core/exact
import ./core/geometry
import ./core/search

pub type Point = geometry.Point
pub type Segment = geometry.Segment
pub type ExactPoint = exact.ExactPoint

// What two segments have in common.
// - `cross`: one point, which isn't an end of either.
// - `touch`: one point, which is an end of one or both.
// - `overlap`: a stretch of some length. It points right, or up if it's vertical.
pub type Meeting = cross(ExactPoint) | touch(Point) | overlap(Segment)

// Returns how two segments meet, or none if they have no point in common.
pub fn meeting(a: Segment, b: Segment) -> Meeting? {
  match geometry.contact(a, b) {
    :apart => none
    :cross(share) => :cross(exact.point_along(a, share))
    :touch(point) => :touch(point)
    :overlap(stretch) => :overlap(stretch)
  }
}

// Two segments that meet. `first` and `second` are their places in the list, and `first < second`.
pub data Intersection { first: u32, second: u32, meeting: Meeting }

// Returns every pair of segments that meet, once each, sorted by `first` and then by `second`.
pub fn intersections(segments: [Segment]) -> List<Intersection> {
  require segments.size <= 1 << 32  // A segment's place has to fit in a u32.

  parallel.map(search.find_pairs(segments), pair => {
    found = meeting(segments[pair.first], segments[pair.second])
      else panic("the search only finds pairs that meet")

    Intersection { first: pair.first, second: pair.second, meeting: found }
  })
}
