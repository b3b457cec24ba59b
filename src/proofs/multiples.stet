// Why multiplying m by n / gcd(m, n) gives their least common multiple.
part of multiples

spec fn euclid(a: Int, b: Int) -> Int {
  decreases b

  if a < 0 or b <= 0 { a } else { euclid(b, a % b) }
}

proof fn product_is_multiple(factor: Int, of: Int) {
  require factor >= 0, of > 0

  claim factor * of % of == 0
}

proof fn euclid_divides(a: Int, b: Int) {
  require a > 0, b >= 0
  decreases b

  claim 0 < euclid(a, b) <= a, a % euclid(a, b) == 0, b % euclid(a, b) == 0

  if b > 0 { euclid_divides(b, a % b) }
}

// Whatever divides a * q and b * q divides gcd(a, b) * q.
proof fn euclid_keeps_multiples(a: Int, b: Int, q: Int, n: Int) {
  require a >= 0, b >= 0, q >= 0, n > 0, a * q % n == 0, b * q % n == 0
  decreases b

  claim euclid(a, b) * q % n == 0

  if b > 0 { euclid_keeps_multiples(b, a % b, q, n) }
}

proof fn lcm_divides_common_multiple(k: Int, m: Int, n: Int, common: Int) {
  require k >= 0, m > 0, n > 0, common > 0, n % common == 0, common % euclid(n, m % n) == 0
  require k % m == 0, k % n == 0

  claim k % (m * (n / common)) == 0

  q = k / m
  divisor = euclid(n, m % n)
  missing = n / common
  euclid_divides(n, m % n)
  prove n == missing * common and missing > 0
  prove k == q * m and k == k / n * n
  prove m % n * q == (k / n - m / n * q) * n
  division_is_unique(m % n * q, n, k / n - m / n * q, 0)
  product_is_multiple(q, n)
  euclid_keeps_multiples(n, m % n, q, n)
  factor = common / divisor * (divisor * q / n)
  prove common == common / divisor * divisor
  prove divisor * q == divisor * q / n * n
  prove common * q == factor * n
  prove common * q == common * (factor * missing)
  prove q == factor * missing
  division_is_unique(k, m * missing, factor, 0)
}

proof fn common_multiple(k: Int, m: Int, n: Int, common: Int) {
  require m > 0,
    n > 0,
    common > 0,
    n % common == 0,
    m % n % common == 0,
    common % euclid(n, m % n) == 0

  claim m * (n / common) > 0
  claim is_multiple(k, m * (n / common)) == (is_multiple(k, m) and is_multiple(k, n))

  if is_multiple(k, m) and is_multiple(k, n) { lcm_divides_common_multiple(k, m, n, common) }
}

proof fn all_common_multiples(m: Int, n: Int, common: Int) {
  require m > 0,
    n > 0,
    common > 0,
    n % common == 0,
    m % n % common == 0,
    common % euclid(n, m % n) == 0

  claim m * (n / common) > 0
  claim every k: AnyCount {
    is_multiple(k.count, m * (n / common)) == (is_multiple(k.count, m) and is_multiple(k.count, n))
  } by {
    common_multiple(k.count, m, n, common)
  }
}
