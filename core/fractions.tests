import random { Rng }
import ../tests/model

// The ends are multiples of a factor, so that there's something to reduce.
fn any_segment(edit rng: Rng, bits: Int) -> Segment {
  factor = 1 + rng.below(1 << rng.below(bits - 1))
  reach = ((1 << bits) - 1) / factor
  c = List.filled_by(4, _ => i32(rng.between(-reach, reach) * factor))
  Segment(c[0], c[1], c[2], c[3])
}

test "crossings of every size are reduced side by side, as the model reduces them" (seed: Int) {
  var rng = random.new(seed)
  var fractions = Fractions()
  var expected = List<(Segment, Segment, model.Place)>()
  bits = rng.between(2, 31)
  for _ in 0..200 {
    (a, b) = (any_segment(edit rng, bits), any_segment(edit rng, bits))
    if model.common(a, b) is some(:cross(place)) {
      fractions.put(expected.size, a, b)
      expected.push((a, b, place))
    }
  }

  fractions.reduce(expected.size)
  for slot, (a, b, place) in expected {
    match fractions.point(slot, a, b) {
      some(point) => expect model.place_of(point) == place
      none => expect bits > 24
    }
  }
}

// One pair goes in at a time, since a larger one beside it would keep it in F64s for longer.
fn float_gcd(first: Int, second: Int) -> F64 {
  var a = [F64(first); capacity], b = [F64(second); capacity]
  find_gcds(edit a, edit b, 1)
  a[0]
}

test "divisors found in floats are exact, for numbers of every size up to 2^52" (seed: Int) {
  var rng = random.new(seed)
  for bits in 1..=52 {
    for _ in 0..8 {
      factor = 1 + rng.below(1 << rng.below(bits))
      first = factor * rng.between(-(1 << bits) / factor, (1 << bits) / factor)
      second = factor * (rng.below((1 << bits) / factor) >> (rng.below(bits) * rng.below(2)))
      expect float_gcd(first, second) == F64(first.gcd(second)) == float_gcd(second, first)
    }
  }
}

test "divisors found in floats are exact beside the limits of an F32 and an F64" {
  limit = each(1 << 23, 1 << 24, 1 << 25, (1 << 52) - 6)
  near = List.filled_by(13, k => limit + k - 6)
  for first in near {
    for second in near + near.map(n => n / 3) + [0, 1, 2, 3, 5, 7, 97] {
      expect float_gcd(first, second) == F64(first.gcd(second)) == float_gcd(second, first)
    }
  }
}

fn reduced(a: Segment, b: Segment) -> Fractions {
  var fractions = Fractions()
  fractions.put(0, a, b)
  fractions.reduce(1)
  fractions
}

test "a crossing is reduced in floats until its products add up to 2^52" {
  // Here they add up to (2^26 - 1 + x) * 2^25.
  x = each(1, (1 << 26) - 3, (1 << 26) - 2)
  a = Segment(0, 0, (1 << 26) - 1, 6)
  (fitting, too_large) =
    (Segment(i32(x), -1, i32(x), (1 << 25) - 1), Segment(i32(x), -1, i32(x), 1 << 26))
  point = reduced(a, fitting).point(0, a, fitting) else panic("it fits")
  expect model.common(a, fitting) == :cross(model.place_of(point))
  expect reduced(a, too_large).point(0, a, too_large) is none
}

test "a slot's point isn't confirmed for segments that cross elsewhere, or don't reach it" {
  (a, b) = (Segment(0, 0, 10, 0), Segment(1, -1, 2, 1))
  other = each(Segment(2, -1, 3, 1), Segment(2, 1, 3, 3))
  expect reduced(a, b).point(0, a, b) is not none
  expect reduced(a, b).point(0, a, other) is none
}
