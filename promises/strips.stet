// What's proved about the strips: exactly one of them owns each pair that meets.

part of proved

import ../core/plan { Plan }
import ../core/strip { Boundary, Strip, whole_plane }

pub proof fn the_plane_owns_every_pair_that_meets(a: Segment, b: Segment) {
  claim whole_plane.owns(a, b) == (meeting(a, b) is not none)
}

pub proof fn a_split_leaves_one_owner(
  left: Boundary,
  middle: Boundary,
  right: Boundary,
  a: Segment,
  b: Segment,
) {
  require left <= middle <= right

  claim Int(Strip { left, right }.owns(a, b))
    == Int(Strip { left, right: middle }.owns(a, b)) + Int(Strip { left: middle, right }.owns(a, b))
}

pub proof fn one_strip_of_a_plan_owns_each_pair(plan: Plan, a: Segment, b: Segment) {
  claim plan.strips.count(strip => strip.owns(a, b)) == Int(meeting(a, b) is not none)

  owners_add_up(plan.strips, plan.strips.size, a, b)
}
