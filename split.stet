// Decides which of two questions divides the candidates better for its cost.

part proofs/split

pub type Amount = Int where it >= 0

// The candidates that one answer would leave.
pub data Side { count: Amount, likelihood: Amount }

pub data Split { yes: Side, no: Side, cost: Amount }

// A question is expected to rule out 2 * yes * no / (yes + no) of the likelihood, and yes + no is
// the same for every question, so they're ranked by yes * no / cost. Free questions come first, and
// are ranked by yes * no. Ties go to the one that's expected to rule out more candidates for its
// cost, and then to the one that divides their number better, which keeps the search short where
// the likelihoods are all 0.
pub fn Split.beats(self, other: Split) -> Bool {
  claim result == @worth().outranks(other.worth())

  // Nobody is asked a question when another, which costs no more and divides the likelihood as
  // well, is expected to leave fewer candidates.
  claim if @has_same_whole(other) and @cost <= other.cost and @gain() >= other.gain() {
    if @expected_left() < other.expected_left() { result }
  } by {
    if @expected_left() < other.expected_left() { leaving_fewer_wins(self, other) }
  }

  if (@cost == 0) != (other.cost == 0) { return @cost == 0 }

  price = max(@cost, 1)
  other_price = max(other.cost, 1)
  order = compare_fractions(@likelihood_product(), price, other.likelihood_product(), other_price)
  if order != 0 { return order > 0 }
  tie_order = compare_fractions(@cross_product(), price, other.cross_product(), other_price)
  if tie_order != 0 { return tie_order > 0 }
  compare_fractions(@count_product(), price, other.count_product(), other_price) > 0
}

fn Split.likelihood_product(self) -> i128 { i128(@yes.likelihood) * @no.likelihood }

// Each answer rules out the candidates on the other side, and is as likely as those on its own.
fn Split.cross_product(self) -> i128 {
  i128(@yes.likelihood) * @no.count + i128(@no.likelihood) * @yes.count
}

fn Split.count_product(self) -> i128 { i128(@yes.count) * @no.count }

// Returns a number with the sign of a / b - c / d.
fn compare_fractions(a: i128, b: Int, c: i128, d: Int) -> i128 {
  require a >= 0 and b > 0 and c >= 0 and d > 0
  claim (result > 0) == (a * d > c * b) and (result < 0) == (a * d < c * b)
  claim never panics

  if a <= Int.max_value() and c <= Int.max_value() { return a * d - c * b }

  // Here a * d might not fit, so the whole parts are compared first, and then the remainders.
  wholes = a / b - c / d
  proof wholes_decide(a, b, c, d)
  proof wholes_decide(c, d, a, b)
  if wholes != 0 { wholes } else { (a % b) * d - (c % d) * b }
}

pub spec fn Split.gain(self) -> Int { @yes.likelihood * @no.likelihood }

spec fn Split.has_same_whole(self, other: Split) -> Bool {
  @yes.count + @no.count == other.yes.count + other.no.count
    and @yes.likelihood + @no.likelihood == other.yes.likelihood + other.no.likelihood
}

// How many candidates the answer is expected to leave, times their whole likelihood.
spec fn Split.expected_left(self) -> Int {
  @yes.likelihood * @yes.count + @no.likelihood * @no.count
}

// Whether gain / cost is more than other_gain / other_cost, where whatever is free comes first.
spec fn is_better_value(gain: Int, cost: Int, other_gain: Int, other_cost: Int) -> Bool {
  if other_cost == 0 { return cost == 0 and gain > other_gain }
  cost == 0 or gain * other_cost > other_gain * cost
}

// All that a question is ranked by. `gain` is yes * no in likelihoods, and `spread` is in counts.
// `ruled_out` is how many candidates the answer is expected to rule out, times their likelihood.
pub spec data Worth { gain: Int, ruled_out: Int, spread: Int, cost: Int }

pub spec fn Split.worth(self) -> Worth {
  Worth {
    gain: @gain(),
    ruled_out: @yes.likelihood * @no.count + @no.likelihood * @yes.count,
    spread: @yes.count * @no.count,
    cost: @cost,
  }
}

// Of the three measures, the first that doesn't tie for its cost decides.
pub spec fn Worth.outranks(self, other: Worth) -> Bool {
  if is_better_value(@gain, @cost, other.gain, other.cost) { return true }
  if is_better_value(other.gain, other.cost, @gain, @cost) { return false }
  if is_better_value(@ruled_out, @cost, other.ruled_out, other.cost) { return true }
  if is_better_value(other.ruled_out, other.cost, @ruled_out, @cost) { return false }
  is_better_value(@spread, @cost, other.spread, other.cost)
}
