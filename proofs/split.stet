// Lemmas about comparing fractions.
part of split

// A fraction with a larger whole part is the larger fraction.
proof fn wholes_decide(a: Int, b: Int, c: Int, d: Int) {
  require a >= 0 and b > 0 and c >= 0 and d > 0
  claim if a / b > c / d { a * d > c * b }

  prove a * d >= (a / b) * (b * d)
}

// A question that beats the leader beats all that the leader was as good as.
pub proof fn passes_the_lead(next: Worth, leader: Worth, other: Worth) {
  require next.cost >= 0 and leader.cost >= 0 and other.cost >= 0
  require next.outranks(leader) and not other.outranks(leader)
  claim next.outranks(other) and not other.outranks(next)

  values_are_ordered(next.gain, next.cost, leader.gain, leader.cost, other.gain, other.cost)
  values_are_ordered(next.spread, next.cost, leader.spread, leader.cost, other.spread, other.cost)
}

// If a is at least as good as b, and b as c, then so is a as c, and it's better if either was.
proof fn values_are_ordered(a: Int, a_cost: Int, b: Int, b_cost: Int, c: Int, c_cost: Int) {
  require a_cost >= 0 and b_cost >= 0 and c_cost >= 0
  claim if not is_better_value(b, b_cost, a, a_cost) and not is_better_value(c, c_cost, b, b_cost) {
    not is_better_value(c, c_cost, a, a_cost)
      and is_better_value(a, a_cost, c, c_cost)
        == (is_better_value(a, a_cost, b, b_cost) or is_better_value(b, b_cost, c, c_cost))
  }
}
