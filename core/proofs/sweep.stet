// Shows that a sweep notes every two pieces whose heights overlap, and follows up every note.

part of sweep

spec fn is_row(sorted: Table, loaded: Row, at: Int, stride: Stride) -> Bool {
  every k in 0..lanes { sorted.has_in_lane(loaded, k, at + k * stride) }
}

spec fn Note.is_right_in(self, k: Int, sorted: Table, stride: Stride) -> Bool {
  (i, j) = (@at + k * stride, @other + k)
  if 0 <= i < j < sorted.size {
    @estimate.is_right(k, sorted.piece(i).segment, sorted.piece(j).segment, sorted.strip)
  }
}

spec fn Note.is_right(self, sorted: Table, stride: Stride) -> Bool {
  opaque

  every k in 0..lanes { @is_right_in(k, sorted, stride) }
}

// Whether a note that's right has pieces i and j in one of its lanes.
spec fn Notes.have(self, sorted: Table, i: Int, j: Int) -> Bool {
  (any note in @abreast {
    note.is_right(sorted, 1) and 0 <= j - note.other < lanes and i - note.at == j - note.other
  })
    or any note in @single {
      note.is_right(sorted, 0) and 0 <= j - note.other < lanes and i == note.at
    }
}

// Whether piece i has been noted with each piece in `from..to` that it overlaps.
spec fn Notes.cover(self, sorted: Table, i: Int, from: Int, to: Int) -> Bool {
  every j in from..to {
    if sorted.overlaps(i, j) { @have(sorted, i, j) }
  }
}

spec fn Notes.include(self, earlier: Notes) -> Bool {
  (every note in earlier.abreast { @abreast.has(note) })
    and every note in earlier.single { @single.has(note) }
}

spec fn are_dealt_with(sorted: Table, i: Int, j: Int, found: Pairs) -> Bool {
  if 0 <= i < j < sorted.size {
    is_dealt_with(sorted.strip, sorted.piece(i), sorted.piece(j), found)
  }
}

spec fn Note.is_dealt_with_in(self, k: Int, sorted: Table, stride: Stride, found: Pairs) -> Bool {
  are_dealt_with(sorted, @at + k * stride, @other + k, found)
}

spec fn Note.is_followed_up(self, sorted: Table, stride: Stride, found: Pairs) -> Bool {
  if @is_right(sorted, stride) {
    every k in 0..lanes { @is_dealt_with_in(k, sorted, stride, found) }
  }
}

spec fn are_followed_up(sorted: Table, notes: [Note], stride: Stride, found: Pairs) -> Bool {
  every note in notes { note.is_followed_up(sorted, stride, found) }
}

// Whether each of the first `count` pieces has been dealt with, against all that are later.
spec fn are_finished(sorted: Table, count: Int, found: Pairs) -> Bool {
  opaque

  every i in 0..count {
    every j in i + 1..sorted.size { are_dealt_with(sorted, i, j, found) }
  }
}

proof fn a_far_note_has_no_pairs(note: Note, sorted: Table, stride: Stride, found: Pairs) {
  require note.estimate.near == 0

  claim note.is_followed_up(sorted, stride, found)
}

proof fn more_are_finished(
  sorted: Table,
  start: Int,
  end: Int,
  notes: Notes,
  earlier: Pairs,
  found: Pairs,
) {
  require sorted.is_sound(), are_finished(sorted, start, earlier), found.has_all(earlier)
  require every i in start..end { notes.cover(sorted, i, i + 1, sorted.size) }
  require are_followed_up(sorted, notes.abreast, 1, found),
    are_followed_up(sorted, notes.single, 0, found)

  claim are_finished(sorted, end, found)

  prove every i in 0..end {
    every j in i + 1..sorted.size { are_dealt_with(sorted, i, j, found) }
  } by {
    if i < start {
      prove are_dealt_with(sorted, i, j, earlier)
    } else if not sorted.overlaps(i, j) {
      table.owned_pairs_overlap(sorted, i, j)
    }
  }
}

proof fn only_the_rest_are_left(
  sorted: Table,
  finished: Int,
  pieces: [Piece],
  left: [Piece],
  found: Pairs,
) {
  require finished >= 0, are_finished(sorted, finished, found)
  require every piece in pieces {
    any at in 0..sorted.size { sorted.piece(at) == piece }
  }

  require every at in finished..sorted.size { left.has(sorted.piece(at)) }

  claim leaves_only(sorted.strip, pieces, left, found)
}
