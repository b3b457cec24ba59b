// The facts about primes that let a least common multiple be found one prime at a time.
part of multiples

pub proof fn multiples_chain(large: Int, middle: Int, small: Int) {
  require is_multiple(large, middle), is_multiple(middle, small)

  claim is_multiple(large, small)
}

pub proof fn multiple_grows(number: Int, factor: Int, of: Int) {
  require is_multiple(number, of), factor >= 0

  claim is_multiple(number * factor, of)
}

// Euclid's lemma.
proof fn prime_cancels(prime: Int, number: Int, of: Int) {
  require is_prime(prime), number >= 0, is_multiple(prime * number, of), not is_multiple(of, prime)

  claim is_multiple(number, of)

  euclid_divides(prime, of)
  euclid_keeps_multiples(prime, of, number, of)
}

// Each divisor of `number` is a multiple of one of the primes, or else divides `rest`.
spec fn is_left_of(number: Int, primes: [Int], rest: Int) -> Bool {
  every divisor in 2..=number {
    if is_multiple(number, divisor) {
      is_multiple(rest, divisor) or any prime in primes { is_multiple(divisor, prime) }
    }
  }
}

proof fn has_no_large_factor(number: Int, trial: Int) {
  require number > 1,
    trial >= 2,
    trial * trial > number,
    every smaller in 2..trial { not is_multiple(number, smaller) }

  claim every smaller in 2..number { not is_multiple(number, smaller) } by {
    if smaller >= trial and number % smaller == 0 {
      other = number / smaller
      prove is_multiple(number, other)
    }
  }
}

proof fn least_factor_is_prime(number: Int, factor: Int) {
  require factor >= 2,
    is_multiple(number, factor),
    every smaller in 2..factor { not is_multiple(number, smaller) }

  claim is_prime(factor)
}

proof fn factor_is_taken_out(number: Int, primes: [Int], rest: Int, prime: Int) {
  require is_prime(prime),
    primes.has(prime),
    rest > 0,
    rest % prime == 0,
    is_left_of(number, primes, rest)
  require every smaller in 2..prime { not is_multiple(rest, smaller) }

  claim rest / prime > 0 and is_left_of(number, primes, rest / prime)
  claim every smaller in 2..prime { not is_multiple(rest / prime, smaller) }

  prove every divisor in 2..=number {
    if is_multiple(rest, divisor) and not is_multiple(divisor, prime) {
      is_multiple(rest / prime, divisor)
    }
  } by {
    prime_cancels(prime, rest / prime, divisor)
  }
}

proof fn even_is_skipped(number: Int, trial: Int) {
  require trial >= 2,
    not is_multiple(number, trial),
    every smaller in 2..trial { not is_multiple(number, smaller) }

  claim every smaller in 2..trial + 1 + trial % 2 { not is_multiple(number, smaller) }

  if trial % 2 == 1 and is_multiple(number, trial + 1) { multiples_chain(number, trial + 1, 2) }
}

// A number is a power of a prime, times what's left without it.
pub proof fn number_splits(number: Int, prime: Int) {
  require number > 0, prime > 1
  decreases number

  others = without_factor(number, prime)
  claim others > 0 and others % prime != 0
  claim number % others == 0 and is_power_of(number / others, prime)

  if number % prime == 0 {
    number_splits(number / prime, prime)
    power = number / prime / others
    division_is_unique(number, others, power * prime, 0)
  }
}

pub proof fn larger_power_is_multiple(large: Int, small: Int, prime: Int) {
  require is_power_of(large, prime), is_power_of(small, prime), large >= small
  decreases small

  claim is_multiple(large, small)

  if small > 1 {
    larger_power_is_multiple(large / prime, small / prime, prime)
    times = large / prime / (small / prime)
    prove large == times * small
  }
}

proof fn power_cancels(prime: Int, power: Int, number: Int, of: Int) {
  require is_prime(prime), is_power_of(power, prime), number >= 0
  require is_multiple(number * power, of), not is_multiple(of, prime)
  decreases power

  claim is_multiple(number, of)

  if power > 1 {
    prime_cancels(prime, number * (power / prime), of)
    power_cancels(prime, power / prime, number, of)
  }
}

// If `period` divides others * top but not others * power, it has more of the prime than `power`
// has.
pub proof fn power_is_needed(period: Int, others: Int, prime: Int, power: Int, top: Int) {
  require is_prime(prime), is_power_of(power, prime), is_power_of(top, prime), others > 0
  require is_multiple(others * top, period), not is_multiple(others * power, period)
  decreases power

  claim is_multiple(period, power * prime)

  if not is_multiple(period, prime) {
    power_cancels(prime, top, others, period)
    multiple_grows(others, power, period)
  } else if power > 1 {
    (less, lower) = (period / prime, power / prime)
    prove period == less * prime and power == lower * prime and less > 0
    if is_multiple(others * lower, less) {
      prove others * power == others * lower / less * period
    } else {
      power_is_needed(less, others, prime, lower, top)
    }
  }
}

// If `count` makes up for each prime of `length` in turn, it makes up for them all. `spare` is a
// divisor of the length that's still needed.
pub proof fn every_prime_is_made_up(
  period: Int,
  count: Int,
  length: Int,
  primes: [Int],
  spare: Int,
) {
  require count > 0, length > 0, is_multiple(length, spare), is_multiple(spare * count, period)
  require has_every_factor(primes, length)
  require every prime in primes {
    prime > 1 and is_multiple(without_factor(length, prime) * count, period)
  }

  decreases spare

  claim is_multiple(count, period)

  if spare > 1 and primes.first_where(prime => is_multiple(spare, prime)) is some(prime) {
    others = without_factor(length, prime)
    number_splits(length, prime)
    euclid_divides(spare, others)
    common = euclid(spare, others)
    if common == spare { multiples_chain(others, spare, prime) }
    euclid_keeps_multiples(spare, others, count, period)
    every_prime_is_made_up(period, count, length, primes, common)
  }
}
