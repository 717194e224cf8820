// What the package reports about two segments.

import ./exact { ExactPoint }
import ./geometry { Point, Segment }
import ./terms { is_end }

// What two segments have in common.
// - `cross`: one point, which isn't an end of either.
// - `touch`: one point, which is an end of one or both.
// - `overlap`: a stretch of some length. It points right, or up if it's vertical.
pub type Meeting = cross(ExactPoint) | touch(Point) | overlap(Segment)

// Two segments that meet. `first` and `second` are their places in the list, and `first < second`.
pub data Intersection { first: u32, second: u32, meeting: Meeting }

// Whether it's what `meeting` gives for its two segments, or else where they cross, an end that
// they share, or the whole of two that have the same ends.
pub spec fn Intersection.is_true_of(self, segments: [Segment]) -> Bool {
  opaque

  if not (@first < @second < segments.size) { return false }
  (a, b) = (segments[@first], segments[@second])
  match @meeting {
    :cross(point) => point.is_crossing_of(a, b)
    :touch(point) =>
      geometry.contact(a, b) == :touch(point) or (is_end(a, point) and is_end(b, point))
    :overlap(stretch) => geometry.contact(a, b) == :overlap(stretch)
      or (stretch.start != stretch.end
        and stretch == geometry.rightward(a) == geometry.rightward(b))
  }
}

// Whether they're in order by `first` and then by `second`, with no pair twice.
pub spec fn are_sorted(all: [Intersection]) -> Bool {
  every at in 1..all.size {
    all[at - 1].first < all[at].first
      or (all[at - 1].first == all[at].first and all[at - 1].second < all[at].second)
  }
}

pub fn meeting(a: Segment, b: Segment) -> Meeting? {
  claim match geometry.contact(a, b) {
    :apart => result is none
    :cross(_) => result is some(:cross(point))
      and point.is_crossing_of(a, b)
      and point.is_reduced()
      and point.denominator <= 1 << 65
    :touch(point) => result == :touch(point)
    :overlap(stretch) => result == :overlap(stretch)
  }

  claim never panics

  match geometry.contact(a, b) {
    :apart => none
    :cross(share) => :cross(exact.point_along(a, share))
    :touch(point) => :touch(point)
    :overlap(stretch) => :overlap(stretch)
  }
}
