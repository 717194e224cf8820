// Finds all intersections among line segments with integer endpoints, without rounding.

pub module

import ./core/exact
import ./core/geometry

pub type Point = geometry.Point
pub type Segment = geometry.Segment
pub type ExactPoint = exact.ExactPoint

// What two segments have in common.
// - `cross`: one point, which isn't an end of either.
// - `touch`: one point, which is an end of one or both.
// - `overlap`: a stretch of some length. It points right, or up if it's vertical.
pub type Meeting = cross(ExactPoint) | touch(Point) | overlap(Segment)

// Returns how two segments meet, or none if they have no point in common.
pub fn meeting(a: Segment, b: Segment) -> Meeting? {
  match geometry.contact(a, b) {
    :apart => none
    :cross(share) => :cross(exact.point_along(a, share))
    :touch(point) => :touch(point)
    :overlap(stretch) => :overlap(stretch)
  }
}
