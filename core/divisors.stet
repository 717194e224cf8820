// Greatest common divisors, and the facts about them that put a point in its lowest terms.

pub fn gcd(first: i128, second: i128) -> i128 {
  require first >= 0, second >= 0

  claim result == euclid(first, second).divisor
  claim never panics
  claim terminates

  var a = first, b = second
  while b != 0 {
    invariant a >= 0 and b >= 0 and euclid(a, b).divisor == euclid(first, second).divisor
    decreases b

    if Int.of(a) is some(narrow_a) and Int.of(b) is some(narrow_b) {
      proof gcd_is_euclids(narrow_a, narrow_b)
      return narrow_a.gcd(narrow_b)
    }

    (a, b) = (b, a % b)
  }

  a
}

// A common divisor of a and b, with the numbers that show that it's the greatest.
pub spec data Bezout { divisor: Int, of_a: Int, of_b: Int }

pub spec fn euclid(a: Int, b: Int) -> Bezout {
  claim result.divisor == a * result.of_a + b * result.of_b
  claim if a != 0 or b != 0 {
    result.divisor > 0 and a % result.divisor == 0 and b % result.divisor == 0
  }

  decreases max(b, -b)

  if b == 0 {
    return Bezout { divisor: max(a, -a), of_a: if a < 0 { -1 } else { 1 }, of_b: 0 }
  }

  rest = euclid(b, a % b)
  proof divides_sum(rest.divisor, b, a / b, a % b, 1)
  Bezout { divisor: rest.divisor, of_a: rest.of_b, of_b: rest.of_a - a / b * rest.of_b }
}

pub spec fn are_coprime(a: Int, b: Int) -> Bool { euclid(a, b).divisor == 1 }

pub spec fn have_no_common_factor(a: Int, b: Int, c: Int) -> Bool {
  every factor: i128 {
    factor <= 1 or a % factor != 0 or b % factor != 0 or c % factor != 0
  }
}

pub proof fn divides_sum(divisor: Int, a: Int, of_a: Int, b: Int, of_b: Int) {
  require divisor > 0, a % divisor == 0, b % divisor == 0

  claim (a * of_a + b * of_b) % divisor == 0
}

pub proof fn gcd_is_euclids(a: Int, b: Int) {
  require -(1 << 63) < a < 1 << 63, -(1 << 63) < b < 1 << 63, a != 0 or b != 0

  claim a.gcd(b) == euclid(a, b).divisor

  spec found = euclid(a, b)
  divides_sum(a.gcd(b), a, found.of_a, b, found.of_b)
}

pub proof fn quotients_are_coprime(a: Int, b: Int) {
  require a != 0 or b != 0

  spec divisor = euclid(a, b).divisor

  claim are_coprime(a / divisor, b / divisor)

  spec found = euclid(a, b)
  prove a / divisor * found.of_a + b / divisor * found.of_b == 1
  divides_sum(
    euclid(a / divisor, b / divisor).divisor,
    a / divisor,
    found.of_a,
    b / divisor,
    found.of_b,
  )
}

// A whole point plus a reduced fraction of a reduced step is in its lowest terms.
pub proof fn sum_is_reduced(x: Int, y: Int, step_x: Int, step_y: Int, along: Int, whole: Int) {
  require are_coprime(step_x, step_y), are_coprime(along, whole)

  spec sum_x = x * whole + step_x * along
  spec sum_y = y * whole + step_y * along

  claim have_no_common_factor(sum_x, sum_y, whole)

  prove every factor: i128 {
    if factor > 1 and sum_x % factor == 0 and sum_y % factor == 0 { whole % factor != 0 }
  } by {
    if whole % factor == 0 {
      // The factor divides both steps times `along`, and so `along` itself.
      divides_sum(factor, along, euclid(along, whole).of_a, whole, euclid(along, whole).of_b)
    }
  }
}
