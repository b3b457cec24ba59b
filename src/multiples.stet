// Arithmetic on counts of rounds, which soon outgrow a machine word.
part proofs/multiples, proofs/primes

import big { Nat }

// Any number of rounds, for claims. A plain Int there would only cover 64 bits.
pub spec data AnyCount { count: Int }

pub spec fn is_multiple(count: Int, of: Int) -> Bool { count >= 0 and of > 0 and count % of == 0 }

pub fn least_common_multiple(numbers: [Int]) -> Nat {
  require every number in numbers { number > 0 }

  // The result's multiples are just the numbers' common multiples, so it's the least of those.
  claim result.value() > 0
  claim every k: AnyCount {
    is_multiple(k.count, result.value())
      == (k.count >= 0 and every number in numbers { is_multiple(k.count, number) })
  }

  var multiple = Nat.from_u64(1)
  for number in numbers {
    left_over = remainder(multiple, number)
    common = number.gcd(left_over)
    spec before = multiple.value()
    proof euclid_divides(number, left_over)
    proof all_common_multiples(before, number, common)
    multiple = multiple.mul(Nat.from_u64(u64(number / common)))
  }

  multiple
}

pub spec fn is_prime(number: Int) -> Bool {
  opaque

  claim if result { number >= 2 }

  number >= 2 and every divisor in 2..number { number % divisor != 0 }
}

// Every divisor of `number` but 1 is a multiple of one of these.
pub spec fn has_every_factor(primes: [Int], number: Int) -> Bool {
  every divisor in 2..=number {
    if is_multiple(number, divisor) {
      any prime in primes { is_multiple(divisor, prime) }
    }
  }
}

// Returns each prime once.
pub fn prime_factors(number: u32) -> List<Int> {
  claim every prime in result { is_prime(prime) }
  claim has_every_factor(result, number)

  var primes = List<Int>(), rest = number, trial: u32 = 2
  while rest > 1 {
    if trial * trial > rest {
      proof has_no_large_factor(rest, trial)
      trial = rest
    }

    if rest % trial == 0 {
      proof least_factor_is_prime(rest, trial)
      primes.push(trial)
    }

    while rest % trial == 0 {
      proof factor_is_taken_out(number, primes, rest, trial)
      rest /= trial
    }

    proof even_is_skipped(rest, trial)
    trial += 1 + trial % 2
  }

  primes
}

// What's left of a number when it's divided by `prime` as often as it can be.
pub spec fn without_factor(number: Int, prime: Int) -> Int {
  decreases number

  if number > 0 and prime > 1 and number % prime == 0 {
    without_factor(number / prime, prime)
  } else {
    number
  }
}

pub spec fn is_power_of(number: Int, prime: Int) -> Bool {
  decreases number
  claim if result { number > 0 }

  number == 1
    or (number > 1 and prime > 1 and number % prime == 0 and is_power_of(number / prime, prime))
}

pub fn remainder(dividend: Nat, divisor: Int) -> Int {
  require divisor > 0

  claim result == dividend.value() % divisor

  division = dividend.div_rem(Nat.from_u64(u64(divisor))) else panic("the divisor isn't 0")
  Int(division.remainder.to_u64() else panic("a remainder is less than its divisor"))
}
