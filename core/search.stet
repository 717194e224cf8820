// Finds which pairs of segments meet.
//
// Each strip is swept, and reports only the pairs that it owns. If it proves crowded, the pieces
// that span it without crossing are dealt with as stairs, and the rest are handed to its two
// halves, where their boxes are smaller.

part proofs/search

import parallel
import ./batch { Blocks }
import ./geometry { Segment, contact, rightward }
import ./pairs { Pairs }
import ./piece { Piece, are_in, is_dealt_with, leaves_only }
import ./plan { Plan }
import ./stairs
import ./strip { Strip, whole_plane }
import ./sweep { sweep }

// These change how the work is divided, and never the answer. Tests make them tiny, so that a small
// drawing is handled as a large one is.
pub data Tuning {
  strip_size: Size = 12000,  // A strip of this many pieces fits in a core's cache.
  patience: Size = 16,       // A sweep may make this many fruitless comparisons for each piece.
}

// Finds each pair once.
pub fn find_pairs(segments: [Segment], tuning: Tuning = Tuning {}) -> Pairs {
  claim every j in 0..segments.size {
    every i in 0..j { is_found(segments, i, j, result) }
  }

  plan = Plan(segments, tuning.strip_size)
  blocks = Blocks.of(segments.size)
  found_in_strips = parallel.filled_by(
    plan.strips.size,
    k => search_planned(segments, plan, k, blocks, tuning.patience),
  )

  var found = Pairs(blocks)
  spec in_strips = found_in_strips
  found.add_all(found_in_strips)
  prove every k, strip in plan.strips {
    has_pairs_of(strip, segments, in_strips[k]) and found.has_all(in_strips[k])
  }

  prove every j in 0..segments.size {
    every i in 0..j { is_found(segments, i, j, found) }
  } by {
    a_pair_has_an_owner(plan, segments[i], segments[j])
  }

  found
}

pub spec fn is_found(segments: [Segment], i: Int, j: Int, found: Pairs) -> Bool {
  0 <= i < j < min(segments.size, 1 << 32)
    and (contact(segments[i], segments[j]) is :apart or found.stores(u32(i), u32(j)))
}

// Returns the pairs that a plan's kth strip owns.
fn search_planned(
  segments: [Segment],
  plan: Plan,
  k: Size,
  blocks: Blocks,
  patience: Size,
) -> Pairs {
  require k < plan.strips.size

  spec is_planned = every id, segment in segments { plan.hands_out(segment, id) }

  claim if is_planned { has_pairs_of(plan.strips[k], segments, result) }

  strip = plan.strips[k]
  pieces = gather(segments, plan.ids_in(k), strip)
  spec gathered = pieces
  found = search_strip(strip, pieces, blocks, patience)
  proof if is_planned { its_pieces_have_its_pairs(strip, segments, gathered, found) }
  found.finish()
}

pub fn gather(segments: [Segment], ids: [u32], strip: Strip) -> List<Piece> {
  require strip.left < strip.right

  claim are_in(strip, result) and every id in ids { has_piece(result, segments, id) }

  List.filled_by(ids.size, at => {
    if ids.get(at + 64) is some(later) { segments.prefetch(later) }
    segment = rightward(segments[ids[at]])
    if not strip.is_reached_by(segment) {
      panic("a plan gives a strip only segments that reach it")
    }

    Piece { segment, id: ids[at] }
  })
}

// Returns the pairs among these pieces that the strip owns.
fn search_strip(strip: Strip, take pieces: List<Piece>, blocks: Blocks, patience: Size) -> Pairs {
  proved require are_in(strip, pieces)

  claim leaves_only(strip, old pieces, [], result)

  var found = Pairs(blocks)
  sweep(strip, edit pieces, patience, edit found)
  if pieces.is_empty() { return found }

  spec (unswept, swept) = (pieces, found)
  middle = median_end(strip, pieces) else {
    // This leaves pieces on one vertical line, whose boxes overlap only if they meet or nearly do.
    stairs.remove_spanning(strip, edit pieces, edit found)
    spec (rest, so_far) = (pieces, found)
    sweep(strip, edit pieces, none, edit found)
    proof stages_add_up(strip, unswept, rest, [], so_far, found)
    proof stages_add_up(strip, old pieces, unswept, [], swept, found)  // Add the first sweep.
    return found
  }

  stairs.remove_stairs(strip, edit pieces, edit found)
  others = Rightward { pieces }
  halves = [Strip { ..strip, right: middle }, Strip { ..strip, left: middle }]

  // allow(may-not-terminate): Each half is narrower, and `median_end` keeps the recursion shallow.
  found_in_halves = parallel.filled_by(2, k => search_half(halves[k], others, blocks, patience))
  spec (so_far, in_halves) = (found, found_in_halves)
  found.add_all(found_in_halves)
  proof halves_add_up(strip, middle, others.pieces, in_halves[0], in_halves[1], found)
  proof stages_add_up(strip, unswept, others.pieces, [], so_far, found)  // Add the stairs.
  proof stages_add_up(strip, old pieces, unswept, [], swept, found)      // Add the first sweep.
  found
}

type Rightward { pieces: List<Piece> }
  claim every piece in @pieces { points_right(piece.segment) }

// This relies on a type, and has no `proved require`. If the closure above called `search_strip`
// itself, the package would still be proved, but its importers wouldn't (test/import_*.sh).
fn search_half(half: Strip, others: Rightward, blocks: Blocks, patience: Size) -> Pairs {
  require half.left < half.right

  claim has_searched(half, others.pieces, result)

  search_strip(half, pieces_reaching(half, others.pieces), blocks, patience)
}

pub fn pieces_reaching(strip: Strip, pieces: [Piece]) -> List<Piece> {
  pieces.filter(piece => strip.is_reached_by(piece.segment))
}

spec fn ends_inside(strip: Strip, s: Segment) -> Bool {
  strip.left < s.start.x < strip.right or strip.left < s.end.x < strip.right
}

// Returns where to split a strip, or none if no segment ends strictly between its boundaries. It's
// the median of every eighth end, so neither half keeps more than about 15 in 16 of them, and the
// recursion is shallow for any drawing.
fn median_end(strip: Strip, pieces: [Piece]) -> i32? {
  claim if result is some(x) { strip.left < x < strip.right }
  claim if result is none {
    every piece in pieces { not ends_inside(strip, piece.segment) }
  }

  var sample = List<i32>(), count = 0
  for at, piece in pieces {
    invariant if sample.is_empty() {
      count == 0 and every i in 0..at { not ends_inside(strip, pieces[i].segment) }
    }

    for x in [piece.segment.start.x, piece.segment.end.x] {
      if strip.left < x < strip.right {
        if count % 8 == 0 { sample.push(x) }
        count += 1
      }
    }
  }

  sample.sort()
  sample.get(sample.size / 2)
}
