// Sweeps a strip's pieces from bottom to top, and tests each against those that start beside it.

import masks
import cpu/simd512
import ./pairs { Pairs, lanes }
import ./piece { Piece, add_if_owned, are_in }
import ./row { Estimate }
import ./strip { Strip }
import ./table { Stride, Table }

// Adds the pairs that the strip owns to `found`, and removes each piece once it's finished with.
//
// It stops early if the strip proves crowded, which is when it has made many more than `patience`
// fruitless comparisons for each piece. No pair of the pieces that are left has been dealt with.
pub fn sweep(strip: Strip, edit pieces: List<Piece>, patience: Size?, edit found: Pairs) {
  proved require are_in(strip, pieces)

  claim are_in(strip, pieces)

  sorted = Table.of(strip, pieces)
  head_start = sorted.size / 16 + 1  // This lets it get through a small knot.
  var notes = Notes {}, finished = 0, waste = 0
  while finished < sorted.size {
    allowance = patience.map(each => each * (finished + head_start) - waste) else Int.max_value()
    if allowance <= 0 { break }

    compared = notes.compare(sorted, finished, allowance)
    if notes.has_more_doubts_than(allowance / exact_cost, strip, sorted) { break }

    waste += notes.report(strip, sorted, edit found)
    finished = compared
  }

  pieces = List.filled_by(sorted.size - finished, at => sorted.piece(finished + at))
}

// The outcome of comparing `sorted.row(at, stride)` with `sorted.row(other, 1)`.
data Note { at: u32, other: u32, estimate: Estimate }

// Comparisons are only noted at first, and followed up a few hundred at a time. An estimate takes
// long to arrive, and the processor overlaps several only if nothing is waiting on them.
data Notes {
  abreast: List<Note> = [],  // These have a stride of 1.
  single: List<Note> = [],   // These have a stride of 0.
}

const notes_size = 512

// The pieces of a group go on side by side while this many of them have more to be compared with.
const least_abreast = 9

// An exact test of one pair takes about as long as this many comparisons of two rows.
const exact_cost = 2

// Compares the pieces from `start` on with the later ones that they reach. It stops once it has
// enough notes to follow up, and returns the first piece that it hasn't finished.
simd fn Notes.compare(edit self, sorted: Table, start: Size, allowance: Int) -> Size {
  require sorted.size <= 1 << 32

  simd512.enable()

  // A sweep can't give up partway through a group. So if a group reaches far enough to waste the
  // whole allowance, its pieces go one at a time.
  too_far = max(allowance / (exact_cost * lanes), lanes)
  var first = start
  while first < sorted.size and @abreast.size + @single.size < min(allowance, notes_size) {
    if first + too_far < sorted.size and sorted.lanes_reaching(first, first + too_far) != 0 {
      @compare_one(sorted, first, first + 1)
      first += 1
    } else {
      @compare_group(sorted, first)
      first += lanes
    }
  }

  min(first, sorted.size)
}

// Compares each of sixteen pieces with the piece after it, then with the one after that, and so on.
inline fn Notes.compare_group(edit self, sorted: Table, first: Size) {
  group = sorted.row(first, 1)
  var next = first + 1, reaching: u64 = 0
  while next < sorted.size {
    reaching = sorted.lanes_reaching(first, next)
    if reaching.count_ones() < least_abreast { break }
    estimate = row.estimate(group, sorted.row(next, 1))
    @abreast.push(Note { at: u32(first), other: u32(next), estimate })
    next += 1
  }

  // The taller ones then finish singly.
  while reaching != 0 {
    at = first + masks.first_set_bit(reaching)
    @compare_one(sorted, at, at + next - first)
    reaching = masks.clear_first_set_bit(reaching)
  }
}

// Compares one piece with those that it reaches from `from` on, sixteen at a time.
inline fn Notes.compare_one(edit self, sorted: Table, at: Size, from: Size) {
  tall = sorted.row(at, 0)
  var other = from
  while sorted.reaches(at, other) {
    estimate = row.estimate(tall, sorted.row(other, 1))
    @single.push(Note { at: u32(at), other: u32(other), estimate })
    other += lanes
  }
}

// One piece can leave a whole strip in doubt, and then it's quicker to give up than to finish it.
simd fn Notes.has_more_doubts_than(self, limit: Int, strip: Strip, sorted: Table) -> Bool {
  simd512.enable()
  if @single.size * lanes <= limit { return false }

  var doubts = 0
  for note in @single {
    if note.estimate.near == 0 { continue }
    (a, b) = (sorted.row(note.at, 0), sorted.row(note.other, 1))
    doubts += row.judge(a, b, note.estimate, strip).unsure.count_ones()
  }

  doubts > limit
}

// Adds the noted pairs that the strip owns to `found`, and clears the notes. Returns how much of
// the work was fruitless, in comparisons.
simd fn Notes.report(edit self, strip: Strip, sorted: Table, edit found: Pairs) -> Int {
  simd512.enable()
  waste = follow_up(strip, sorted, edit @abreast, 1, edit found)
  waste + follow_up(strip, sorted, edit @single, 0, edit found)
}

inline fn follow_up(
  strip: Strip,
  sorted: Table,
  edit notes: List<Note>,
  stride: Stride,
  edit found: Pairs,
) -> Int {
  var kept = 0
  for at in 0..notes.size {
    note = notes[at]
    notes[kept] = note
    kept += Int(note.estimate.near != 0)
  }

  var waste = notes.size - kept
  for note in notes[..kept] {
    (a, b) = (sorted.row(note.at, stride), sorted.row(note.other, 1))
    verdicts = row.judge(a, b, note.estimate, strip)
    found.add_lanes(a.id, b.id, verdicts.kinds(), verdicts.met)
    waste += Int(verdicts.met == 0)
    if verdicts.unsure != 0 {
      settle(strip, sorted, note, stride, verdicts.unsure, edit found)
      waste += exact_cost * verdicts.unsure.count_ones()
    }
  }

  notes.clear()
  waste
}

// Tests a note's doubtful lanes exactly.
fn settle(strip: Strip, sorted: Table, note: Note, stride: Stride, unsure: u16, edit found: Pairs) {
  var left = u64(unsure)
  while left != 0 {
    k = masks.first_set_bit(left)
    add_if_owned(
      strip,
      sorted.piece(note.at + k * stride),
      sorted.piece(note.other + k),
      edit found,
    )
    left = masks.clear_first_set_bit(left)
  }
}
