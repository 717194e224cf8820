// What the package reports about two segments.

import ./exact { ExactPoint }
import ./geometry { Point, Segment }

// What two segments have in common.
// - `cross`: one point, which isn't an end of either.
// - `touch`: one point, which is an end of one or both.
// - `overlap`: a stretch of some length. It points right, or up if it's vertical.
pub type Meeting = cross(ExactPoint) | touch(Point) | overlap(Segment)

// Two segments that meet. `first` and `second` are their places in the list, and `first < second`.
pub data Intersection { first: u32, second: u32, meeting: Meeting }

pub fn meeting(a: Segment, b: Segment) -> Meeting? {
  claim match geometry.contact(a, b) {
    :apart => result is none
    :cross(_) => result is some(:cross(point))
      and point.is_crossing_of(a, b)
      and point.is_reduced()
      and point.denominator <= 1 << 65
    :touch(point) => result == :touch(point)
    :overlap(stretch) => result == :overlap(stretch)
  }

  claim never panics

  proof exact.a_crossing_has_a_share(a, b)
  match geometry.contact(a, b) {
    :apart => none
    :cross(share) => :cross(exact.point_along(a, share))
    :touch(point) => :touch(point)
    :overlap(stretch) => :overlap(stretch)
  }
}
