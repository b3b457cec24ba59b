// Arithmetic on counts of rounds, which soon outgrow a machine word.
part proofs/multiples

import big { Nat }

// Any number of rounds, for claims. A plain Int there would only cover 64 bits.
pub spec data AnyCount { count: Int }

pub spec fn is_multiple(count: Int, of: Int) -> Bool { count >= 0 and of > 0 and count % of == 0 }

pub fn least_common_multiple(numbers: [Int]) -> Nat {
  require every number in numbers { number > 0 }

  // The result's multiples are just the numbers' common multiples, so it's the least of those.
  claim result.value() > 0
  claim every k: AnyCount {
    is_multiple(k.count, result.value())
      == (k.count >= 0 and every number in numbers { is_multiple(k.count, number) })
  }

  var multiple = Nat.from_u64(1)
  for number in numbers {
    left_over = remainder(multiple, number)
    common = number.gcd(left_over)
    spec before = multiple.value()
    proof euclid_divides(number, left_over)
    proof all_common_multiples(before, number, common)
    multiple = multiple.mul(Nat.from_u64(u64(number / common)))
  }

  multiple
}

pub fn remainder(dividend: Nat, divisor: Int) -> Int {
  require divisor > 0

  claim result == dividend.value() % divisor

  division = dividend.div_rem(Nat.from_u64(u64(divisor))) else panic("the divisor isn't 0")
  Int(division.remainder.to_u64() else panic("a remainder is less than its divisor"))
}
