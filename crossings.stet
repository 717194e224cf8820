// Finds all intersections among line segments with integer endpoints, without rounding.

pub module
