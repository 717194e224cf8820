// Vertical strips of the plane, and which of them owns an intersection.

import ./geometry { Segment, contact }
import ./terms { points_right, run_of }

// A strip's left or right boundary, which may be just past the largest coordinate.
pub type Boundary = Int where -(1 << 31) <= it <= 1 << 31

// The points with `left <= x < right`. So a boundary belongs to the strip on its right.
pub data Strip { left: Boundary, right: Boundary }

pub const whole_plane = Strip { left: -(1 << 31), right: 1 << 31 }

// Whether a segment that points right has a point in this strip.
pub inline fn Strip.is_reached_by(self, segment: Segment) -> Bool {
  segment.start.x < @right and segment.end.x >= @left
}

// Whether a segment that points right goes all the way from one boundary to the other.
pub inline fn Strip.is_spanned_by(self, segment: Segment) -> Bool {
  segment.start.x <= @left and segment.end.x >= @right
}

// Whether two segments meet, and the leftmost point that they share is in this strip. A pair has
// just one such point, so it has just one owner.
pub inline fn Strip.owns(self, a: Segment, b: Segment) -> Bool {
  claim never panics

  match contact(a, b) {
    :apart => false
    :touch(point) => @left <= point.x < @right
    :overlap(stretch) => @left <= stretch.start.x < @right
    :cross(share) => {
      past_start = share.along * (Int(a.end.x) - a.start.x)
      share.whole * (@left - a.start.x) <= past_start < share.whole * (@right - a.start.x)
    }
  }
}

// Whether a segment points right, and has a point in this strip.
pub spec fn Strip.has_part_of(self, s: Segment) -> Bool {
  points_right(s) and @left < @right and s.start.x < @right and s.end.x >= @left
}

// That part is from `entry` to `exit`, in steps of the segment's run.
pub spec fn Strip.entry(self, s: Segment) -> Int { max(@left - s.start.x, 0) }

pub spec fn Strip.exit(self, s: Segment) -> Int {
  if s.end.x > @right { @right - s.start.x } else { run_of(s) }
}

// Whether these strips lie side by side from `left` to `right`, with no gap, overlap or empty
// strip.
pub spec fn tile(strips: [Strip], left: Int, right: Int) -> Bool {
  (if strips.is_empty() { left } else { strips[strips.size - 1].right }) == right
    and every k, strip in strips {
      strip.left < strip.right and strip.left == if k == 0 { left } else { strips[k - 1].right }
    }
}
