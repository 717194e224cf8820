// Sweeps a strip's pieces from bottom to top, and tests each against those that start beside it.

part proofs/sweep

import masks
import cpu/simd512
import ./pairs { Pairs, lanes }
import ./piece { Piece, add_if_owned, are_in, is_dealt_with, leaves_only }
import ./row { Estimate, Row }
import ./strip { Strip }
import ./table { Stride, Table }

// Adds the pairs that the strip owns to `found`, and removes each piece once it's finished with.
//
// It stops early if the strip proves crowded, which is when it has made many more than `patience`
// fruitless comparisons for each piece. No pair of the pieces that are left has been dealt with.
pub fn sweep(strip: Strip, edit pieces: List<Piece>, patience: Size?, edit found: Pairs) {
  proved require are_in(strip, pieces)

  claim are_in(strip, pieces) and found.has_all(old found)
  claim leaves_only(strip, old pieces, pieces, found)
  claim if patience is none { pieces.is_empty() }

  sorted = Table.of(strip, pieces)
  head_start = sorted.size / 16 + 1  // This lets it get through a small knot.
  var notes = Notes {}, finished: Size = 0, waste = 0
  while finished < sorted.size {
    // So it can stop between any two rounds.
    invariant finished <= sorted.size and are_finished(sorted, finished, found)

    allowance = patience.map(each => each * (finished + head_start) - waste) else Int.max_value()
    if allowance <= 0 { break }

    compared = notes.compare(sorted, finished, allowance)
    if notes.has_more_doubts_than(allowance / exact_cost, sorted) { break }

    spec (noted, earlier) = (notes, found)
    waste += notes.report(sorted, edit found)
    proof more_are_finished(sorted, finished, compared, noted, earlier, found)
    finished = compared
  }

  pieces = List.filled_by(sorted.size - finished, at => sorted.piece(finished + at))
  proof only_the_rest_are_left(sorted, finished, old pieces, pieces, found)
}

// The outcome of comparing `sorted.row(at, stride)` with `sorted.row(other, 1)`.
data Note { at: u32, other: u32, estimate: Estimate }

inline fn Note.of(sorted: Table, loaded: Row, at: Size, stride: Stride, other: Size) -> Note {
  proved require sorted.is_sound() and is_row(sorted, loaded, at, stride)

  claim result.at == at and result.other == other and result.is_right(sorted, stride)

  others = sorted.row(other, 1)
  note = Note { at: u32(at), other: u32(other), estimate: row.estimate(loaded, others) }
  prove every k in 0..lanes { note.is_right_in(k, sorted, stride) } by {
    table.lanes_are_a_pair(sorted, loaded, others, k, at + k * stride, other + k)
  }

  note
}

// Comparisons are only noted at first, and followed up a few hundred at a time. An estimate takes
// long to arrive, and the processor overlaps several only if nothing is waiting on them.
data Notes {
  abreast: List<Note> = [],  // These have a stride of 1.
  single: List<Note> = [],   // These have a stride of 0.
}

const notes_size = 512

// The pieces of a group go on side by side while this many of them have more to be compared with.
const least_abreast = 9

// An exact test of one pair takes about as long as this many comparisons of two rows.
const exact_cost = 2

// Compares the pieces from `start` on with the later ones that they reach. It stops once it has
// enough notes to follow up, and returns the first piece that it hasn't finished.
simd fn Notes.compare(edit self, sorted: Table, start: Size, allowance: Int) -> Size {
  require sorted.size <= 1 << 32
  proved require sorted.is_sound()

  claim result <= sorted.size and every i in start..result { @cover(sorted, i, i + 1, sorted.size) }

  simd512.enable()

  // A sweep can't give up partway through a group. So if a group reaches far enough to waste the
  // whole allowance, its pieces go one at a time.
  too_far = max(allowance / (exact_cost * lanes), lanes)
  var first = start
  while first < sorted.size and @abreast.size + @single.size < min(allowance, notes_size) {
    if first + too_far < sorted.size and sorted.lanes_reaching(first, first + too_far) != 0 {
      @compare_one(sorted, first, first + 1)
      first += 1
    } else {
      @compare_group(sorted, first)
      first += lanes
    }
  }

  min(first, sorted.size)
}

// Compares each of sixteen pieces with the piece after it, then with the one after that, and so on.
inline fn Notes.compare_group(edit self, sorted: Table, first: Size) {
  proved require sorted.is_sound()

  claim @include(old self)
    and every i in first..first + lanes { @cover(sorted, i, i + 1, sorted.size) }

  group = sorted.row(first, 1)
  var next = first + 1, reaching: u64 = 0
  while next < sorted.size {
    reaching = sorted.lanes_reaching(first, next)
    if reaching.count_ones() < least_abreast { break }
    @abreast.push(Note.of(sorted, group, first, 1, next))
    next += 1
  }

  // The taller ones then finish singly.
  while reaching != 0 {
    invariant every i in first..first + lanes { @cover(sorted, i, i + 1, i + next - first) }
    invariant every i in first..first + lanes {
      has_bit(reaching, i - first) or @cover(sorted, i, i + 1, sorted.size)
    }

    at = first + masks.first_set_bit(reaching)
    @compare_one(sorted, at, at + next - first)
    reaching = masks.clear_first_set_bit(reaching)
  }
}

// Compares one piece with those that it reaches from `from` on, sixteen at a time.
inline fn Notes.compare_one(edit self, sorted: Table, at: Size, from: Size) {
  proved require sorted.is_sound() and at < from

  claim @include(old self) and @cover(sorted, at, from, sorted.size)

  tall = sorted.row(at, 0)
  var other = from
  while sorted.reaches(at, other) {
    @single.push(Note.of(sorted, tall, at, 0, other))
    other += lanes
  }
}

// One piece can leave a whole strip in doubt, and then it's quicker to give up than to finish it.
simd fn Notes.has_more_doubts_than(self, limit: Int, sorted: Table) -> Bool {
  simd512.enable()
  if @single.size * lanes <= limit { return false }

  var doubts = 0
  for note in @single {
    if note.estimate.near == 0 { continue }
    (a, b) = (sorted.row(note.at, 0), sorted.row(note.other, 1))
    doubts += row.judge(a, b, note.estimate, sorted.strip).unsure.count_ones()
  }

  doubts > limit
}

// Adds the noted pairs that the strip owns to `found`, and clears the notes. Returns how much of
// the work was fruitless, in comparisons.
simd fn Notes.report(edit self, sorted: Table, edit found: Pairs) -> Int {
  claim are_followed_up(sorted, old @abreast, 1, found)
    and are_followed_up(sorted, old @single, 0, found)
  claim found.has_all(old found)

  simd512.enable()
  waste = follow_up(sorted, edit @abreast, 1, edit found)
  waste + follow_up(sorted, edit @single, 0, edit found)
}

inline fn follow_up(
  sorted: Table,
  edit notes: List<Note>,
  stride: Stride,
  edit found: Pairs,
) -> Int {
  claim are_followed_up(sorted, old notes, stride, found) and found.has_all(old found)

  var waste = notes.size
  keep_near(edit notes)
  waste -= notes.size
  for at, note in notes {
    invariant found.has_all(old found)
      and every i in 0..at { notes[i].is_followed_up(sorted, stride, found) }

    waste += note.follow_up(sorted, stride, edit found)
  }

  prove every note in old notes { note.is_followed_up(sorted, stride, found) } by {
    if note.estimate.near == 0 { a_far_note_has_no_pairs(note, sorted, stride, found) }
  }

  notes.clear()
  waste
}

// This is `retain` without a branch.
inline fn keep_near(edit notes: List<Note>) {
  claim every note in old notes { note.estimate.near == 0 or notes.has(note) }

  var kept = 0
  for at in 0..notes.size {
    note = notes[at]
    notes[kept] = note
    kept += Int(note.estimate.near != 0)
  }

  notes.truncate(kept)
}

// Returns how much of the work was fruitless.
inline fn Note.follow_up(self, sorted: Table, stride: Stride, edit found: Pairs) -> Int {
  claim @is_followed_up(sorted, stride, found) and found.has_all(old found)

  (a, b) = (sorted.row(@at, stride), sorted.row(@other, 1))
  verdicts = row.judge(a, b, @estimate, sorted.strip)
  found.add_lanes(a.id, b.id, verdicts.kinds(), verdicts.met)
  prove every k in 0..lanes {
    if @is_right_in(k, sorted, stride) and not has_bit(verdicts.unsure, k) {
      @is_dealt_with_in(k, sorted, stride, found)
    }
  }

  if verdicts.unsure == 0 { return Int(verdicts.met == 0) }

  @settle(sorted, stride, verdicts.unsure, edit found)
  Int(verdicts.met == 0) + exact_cost * verdicts.unsure.count_ones()
}

// Tests the doubtful lanes exactly.
fn Note.settle(self, sorted: Table, stride: Stride, unsure: u16, edit found: Pairs) {
  claim every k in 0..lanes {
    if has_bit(unsure, k) { @is_dealt_with_in(k, sorted, stride, found) }
  }

  claim found.has_all(old found)

  var left = u64(unsure)
  while left != 0 {
    invariant every i in 0..lanes {
      if has_bit(unsure, i) and not has_bit(left, i) { @is_dealt_with_in(i, sorted, stride, found) }
    }

    k = masks.first_set_bit(left)
    add_if_owned(sorted.strip, sorted.piece(@at + k * stride), sorted.piece(@other + k), edit found)
    left = masks.clear_first_set_bit(left)
  }
}
