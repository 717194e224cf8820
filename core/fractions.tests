import random { Rng }
import ../tests/model

// The ends are multiples of a factor, so that there's something to reduce.
fn any_segment(edit rng: Rng, bits: Int) -> Segment {
  factor = 1 + rng.below(1 << rng.below(bits - 1))
  reach = ((1 << bits) - 1) / factor
  c = List.filled_by(4, _ => i32(rng.between(-reach, reach) * factor))
  Segment(c[0], c[1], c[2], c[3])
}

test "crossings of every size are reduced side by side, as the model reduces them" (seed: Int) {
  var rng = random.new(seed), fractions = Fractions(), expected = List<(Segment, model.Place)>()
  bits = rng.between(2, 31)
  for _ in 0..200 {
    (a, b) = (any_segment(edit rng, bits), any_segment(edit rng, bits))
    if model.common(a, b) is some(:cross(place)) {
      fractions.put(expected.size, a, b)
      expected.push((a, place))
    }
  }

  fractions.reduce(expected.size)
  for slot, (a, place) in expected {
    match fractions.point(slot, a.start) {
      some(point) => expect model.place_of(point) == place
      none => expect bits > 24
    }
  }
}
