// Shows that strips side by side own between them just the pairs that one wide strip would.

part of proved

import ../strip { tile }

proof fn owners_add_up(strips: [Strip], count: Int, a: Segment, b: Segment) {
  require tile(strips, whole_plane.left, whole_plane.right), 0 < count <= strips.size

  spec last = strips[count - 1]

  claim strips[..count].count(strip => strip.owns(a, b))
    == Int(Strip { left: whole_plane.left, right: last.right }.owns(a, b))

  decreases count

  if count > 1 {
    owners_add_up(strips, count - 1, a, b)
    a_split_leaves_one_owner(whole_plane.left, last.left, last.right, a, b)
  }
}
