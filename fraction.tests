import big { Nat }

const max_word = u64.max_value()

type Divisor = u64 where it > 0

fn nat(n: U128) -> Nat { Nat.from_limbs([n.low, n.high]) }

// Brings any number below a * b, so that it can be a numerator.
fn below(n: U128, a: Divisor, b: Divisor) -> U128 {
  (n.divmod(mul_wide(a, b)) else panic("a divisor isn't 0")).1
}

fn quotient(n: Nat, a: Divisor, b: Divisor) -> Nat {
  (n.div_rem(nat(mul_wide(a, b))) else panic("a divisor isn't 0")).quotient
}

test "a fraction is rounded up only if it doesn't end" {
  expect Fraction<2>.of(U128 {}, 3, 5).words == [0, 0]
  expect Fraction<2>.of(U128 { low: 3 }, 2, 3).words == [0, 1 << 63]
  expect Fraction<2>.of(U128 { low: 1 }, 1, 3).words == [max_word / 3 + 1, max_word / 3]
  expect Fraction<2>.of(U128 { low: 1 }, 3, 1).words == [max_word / 3 + 1, max_word / 3]
}

expect Fraction<3> { words: [max_word, max_word, 4] }.next_up().words == [0, 0, 5]

test "a fraction is the least that isn't too small" (n: U128, a: Divisor, b: Divisor) {
  numerator = below(n, a, b)
  division = nat(numerator).shl(192).div_rem(nat(mul_wide(a, b))) else panic("a divisor isn't 0")
  expected = division.quotient.add(Nat.from_u64(if division.remainder.is_zero() { 0 } else { 1 }))
  expect Nat.from_limbs(Fraction<3>.of(numerator, a, b).words) == expected
}

fn check_mul_add(fraction: Fraction<3>, factor: u64, addend: Fraction<3>) {
  (whole, left) = fraction.mul_add(factor, addend)
  product = Nat.from_limbs(fraction.words).mul(Nat.from_u64(factor))
  expect Nat.from_u64(whole).shl(192).add(Nat.from_limbs(left.words))
    == product.add(Nat.from_limbs(addend.words))
}

test "a product keeps all 256 bits" (fraction: Fraction<3>, factor: u64, addend: Fraction<3>) {
  check_mul_add(fraction, factor, addend)
}

test "the largest product doesn't wrap" {
  check_mul_add(Fraction { words: [max_word; 3] }, max_word, Fraction { words: [max_word; 3] })
}

test "four words are exact for any 128-bit factor" (n: U128, a: Divisor, b: Divisor, factor: U128) {
  numerator = below(n, a, b)
  expect nat(Fraction<4>.of(numerator, a, b).whole_of(factor))
    == quotient(nat(numerator).mul(nat(factor)), a, b)
}

test "a product just short of a whole number stays short of it" {
  fraction = Fraction<4>.of(U128 { low: 1 }, max_word, max_word)
  square = mul_wide(max_word, max_word)
  expect fraction.whole_of(square) == U128 { low: 1 }
  expect fraction.whole_of(square.wrapping_sub(U128 { low: 1 })) == U128 {}
}

type SmallDivisor = u32 where it > 0

test "two words are exact for a 64-bit factor and denominator" (
  n: U128,
  a: SmallDivisor,
  b: SmallDivisor,
  factor: u64,
) {
  fraction = Fraction<4>.of(below(n, a, b), a, b)
  expect U128 { low: fraction.whole_of_short(factor) } == fraction.whole_of(U128 { low: factor })
}
