// Lemmas about comparing fractions.
part of split

// A fraction with a larger whole part is the larger fraction.
proof fn wholes_decide(a: Int, b: Int, c: Int, d: Int) {
  require a >= 0 and b > 0 and c >= 0 and d > 0
  claim if a / b > c / d { a * d > c * b }

  prove a * d >= (a / b) * (b * d)
}
