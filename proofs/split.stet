// Lemmas about comparing fractions.
part of split

// A fraction with a larger whole part is the larger fraction.
proof fn wholes_decide(a: Int, b: Int, c: Int, d: Int) {
  require a >= 0 and b > 0 and c >= 0 and d > 0
  claim if a / b > c / d { a * d > c * b }

  prove a * d >= (a / b) * (b * d)
}

// The candidates that aren't left are ruled out, so to leave fewer at no more cost is to rank
// higher.
proof fn leaving_fewer_wins(a: Split, b: Split) {
  require a.has_same_whole(b) and a.cost <= b.cost and a.divides_as_evenly_as(b)
  require a.expected_left() < b.expected_left()
  claim a.worth().outranks(b.worth())
}
