// Decides which of two questions divides the candidates better for its cost.

part proofs/split

pub type Amount = Int where it >= 0

// The candidates that one answer would leave.
pub data Side { count: Amount, likelihood: Amount }

pub data Split { yes: Side, no: Side, cost: Amount }

// A question is expected to rule out 2 * yes * no / (yes + no) of the likelihood, and yes + no is
// the same for every question, so they're ranked by yes * no / cost. Free questions come first, and
// are ranked by yes * no. Ties go to the one that's expected to rule out more candidates for its
// cost, and then to the one that divides their number better, which keeps the search short where
// the likelihoods are all 0.
pub fn Split.beats(self, other: Split) -> Bool {
  claim result == @worth().outranks(other.worth())

  // Nobody is asked a question when another, which costs no more and divides the likelihood as
  // well, is expected to leave fewer candidates.
  claim if @has_same_whole(other) and @cost <= other.cost and @divides_as_evenly_as(other) {
    if @expected_left() < other.expected_left() { result }
  } by {
    if @expected_left() < other.expected_left() { leaving_fewer_wins(self, other) }
  }

  if (@cost == 0) != (other.cost == 0) { return @cost == 0 }

  price = max(@cost, 1)
  other_price = max(other.cost, 1)
  order = compare_fractions(@likelihood_product(), price, other.likelihood_product(), other_price)
  if order != 0 { return order > 0 }
  tie_order = compare_fractions(@cross_product(), price, other.cross_product(), other_price)
  if tie_order != 0 { return tie_order > 0 }
  compare_fractions(@count_product(), price, other.count_product(), other_price) > 0
}

fn Split.likelihood_product(self) -> i128 { i128(@yes.likelihood) * @no.likelihood }

// How many candidates the answer is expected to rule out, times their whole likelihood. Each answer
// rules out those on the other side, and is as likely as those on its own.
fn Split.cross_product(self) -> i128 {
  i128(@yes.likelihood) * @no.count + i128(@no.likelihood) * @yes.count
}

fn Split.count_product(self) -> i128 { i128(@yes.count) * @no.count }

// Returns a number with the sign of a / b - c / d.
fn compare_fractions(a: i128, b: Int, c: i128, d: Int) -> i128 {
  require a >= 0 and b > 0 and c >= 0 and d > 0
  claim (result > 0) == (a * d > c * b) and (result < 0) == (a * d < c * b)
  claim never panics

  if a <= Int.max_value() and c <= Int.max_value() { return a * d - c * b }

  // Here a * d might not fit, so the whole parts are compared first, and then the remainders.
  wholes = a / b - c / d
  proof wholes_decide(a, b, c, d)
  proof wholes_decide(c, d, a, b)
  if wholes != 0 { wholes } else { (a % b) * d - (c % d) * b }
}

// The claims above are written in these terms.

spec fn Split.divides_as_evenly_as(self, other: Split) -> Bool {
  @worth().likelihood_product >= other.worth().likelihood_product
}

spec fn Split.has_same_whole(self, other: Split) -> Bool {
  @yes.count + @no.count == other.yes.count + other.no.count
    and @yes.likelihood + @no.likelihood == other.yes.likelihood + other.no.likelihood
}

// How many candidates the answer is expected to leave, times their whole likelihood.
spec fn Split.expected_left(self) -> Int {
  @yes.likelihood * @yes.count + @no.likelihood * @no.count
}

// Whether one measure is more for its cost than another is, where whatever is free comes first.
spec fn is_better_value(measure: Int, cost: Int, other_measure: Int, other_cost: Int) -> Bool {
  if other_cost == 0 { return cost == 0 and measure > other_measure }
  cost == 0 or measure * other_cost > other_measure * cost
}

// All that a question is ranked by. These are the code's three measures, but they're worked out
// apart from it, so that one slip can't change both.
pub spec data Worth { likelihood_product: Int, cross_product: Int, count_product: Int, cost: Int }

pub spec fn Split.worth(self) -> Worth {
  Worth {
    likelihood_product: @yes.likelihood * @no.likelihood,
    cross_product: @yes.likelihood * @no.count + @no.likelihood * @yes.count,
    count_product: @yes.count * @no.count,
    cost: @cost,
  }
}

// Of the three measures, the first that doesn't tie for its cost decides.
pub spec fn Worth.outranks(self, other: Worth) -> Bool {
  if is_better_value(@likelihood_product, @cost, other.likelihood_product, other.cost) {
    return true
  }

  if is_better_value(other.likelihood_product, other.cost, @likelihood_product, @cost) {
    return false
  }

  if is_better_value(@cross_product, @cost, other.cross_product, other.cost) { return true }
  if is_better_value(other.cross_product, other.cost, @cross_product, @cost) { return false }
  is_better_value(@count_product, @cost, other.count_product, other.cost)
}
