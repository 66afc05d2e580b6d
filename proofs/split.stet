// Lemmas about comparing fractions.
part of split

// What doesn't beat the leader doesn't beat the one that replaces it.
pub proof fn stays_beaten(gain: Int, cost: Int, leader: Split, next: Split) {
  require cost >= 0
  require not is_better_value(gain, cost, leader.gain(), leader.cost)
  require not is_better_value(leader.gain(), leader.cost, next.gain(), next.cost)
  claim not is_better_value(gain, cost, next.gain(), next.cost)
}

proof fn wholes_decide(a: Int, b: Int, c: Int, d: Int) {
  require a >= 0 and b > 0 and c >= 0 and d > 0
  claim if a / b > c / d { a * d > c * b }

  prove a * d >= (a / b) * (b * d)
  prove c * b < (c / d + 1) * (b * d)
  prove if a / b > c / d { (a / b) * (b * d) >= (c / d + 1) * (b * d) }
}
