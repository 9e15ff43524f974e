// Facts about multiples and remainders, for the proofs about layouts and the region's size.
import ../chain { Align }

pub proof fn remainder_is(n: Int, divisor: Int, quotient: Int, remainder: Int) {
  require 0 <= remainder < divisor, n == quotient * divisor + remainder
  claim n.floor_mod(divisor) == remainder and n.floor_div(divisor) == quotient
}

pub proof fn remainder_of_sum(first: Int, second: Int, divisor: Int) {
  require divisor > 0
  claim (first.floor_mod(divisor) + second).floor_mod(divisor)
    == (first + second).floor_mod(divisor)
}

pub proof fn product_is_multiple(factor: Int, n: Int, divisor: Int) {
  require divisor > 0, n % divisor == 0
  claim (factor * n) % divisor == 0
}

pub proof fn adding_a_multiple(n: Int, multiple: Int, divisor: Int) {
  require divisor > 0, multiple % divisor == 0
  claim (n + multiple).floor_mod(divisor) == n.floor_mod(divisor)
  claim ((n + multiple) % divisor == 0) == (n % divisor == 0)
}

pub proof fn multiple_of_multiple(n: Int, large: Int, small: Int) {
  require large > 0, small > 0, n % large == 0, large % small == 0
  claim n % small == 0
}

pub proof fn multiples_are_apart(low: Int, high: Int, divisor: Int) {
  require divisor > 0, low % divisor == 0, high % divisor == 0, low < high
  claim low + divisor <= high
}

pub proof fn larger_align_is_multiple(large: Align, small: Align) {
  require small <= large
  claim large % small == 0
}

pub proof fn rounds_to_least(bytes: Size, align: Align) {
  claim every size: Int {
    if size >= bytes and size % align == 0 { size >= bytes.round_up(align) }
  }
}

// The common multiples of two numbers are the multiples of their least one.
pub proof fn common_multiples(a: Int, b: Int, n: Int) {
  require 0 < a <= 1 << 30, 0 < b <= 1 << 30, 0 <= n <= 1 << 30
  claim a / a.gcd(b) * b > 0
  claim (n % (a / a.gcd(b) * b) == 0) == (n % a == 0 and n % b == 0)

  least = a / a.gcd(b) * b
  prove least * a.gcd(b) == a * b
  prove least == b / a.gcd(b) * a
  product_is_multiple(a / a.gcd(b), b, b)
  product_is_multiple(b / a.gcd(b), a, a)
  if n % least == 0 {
    multiple_of_multiple(n, least, a)
    multiple_of_multiple(n, least, b)
  } else if n % a == 0 and n % b == 0 {
    // This would be a smaller common multiple, and would leave a larger common divisor.
    smaller = n.gcd(least)
    prove smaller % a == 0 and smaller % b == 0 and least % smaller == 0
    prove smaller < least
    larger = least / smaller * a.gcd(b)
    prove larger * smaller == a * b
    prove a == smaller / b * larger
    prove b == smaller / a * larger
    remainder_is(a, larger, smaller / b, 0)
    remainder_is(b, larger, smaller / a, 0)
    prove a.gcd(b) % larger == 0
    prove least / smaller >= 2
    prove larger > a.gcd(b)
  }
}
