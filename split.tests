import big

fn split(yes: Amount, no: Amount, cost: Amount) -> Split {
  Split { yes: Side { count: 1, likelihood: yes }, no: Side { count: 1, likelihood: no }, cost }
}

test "at the same cost, the more even split wins" {
  expect split(5, 5, 3).beats(split(6, 4, 3)) and not split(6, 4, 3).beats(split(5, 5, 3))
}

test "an uneven split wins if it's cheap enough" {
  expect split(1, 9, 1).beats(split(5, 5, 3))
  expect split(5, 5, 2).beats(split(1, 9, 1))
}

test "a free question beats any that isn't" {
  expect split(0, 10, 0).beats(split(5, 5, 1)) and not split(5, 5, 1).beats(split(0, 10, 0))
  expect split(5, 5, 0).beats(split(1, 9, 0))
}

test "a tie goes to the better split of the candidates' number" {
  even = Split { ..split(0, 0, 1), yes: Side { count: 2, likelihood: 0 } }
  expect even.beats(split(0, 0, 1)) and not split(0, 0, 1).beats(even)
  expect not even.beats(even)
}

test "the largest numbers are told apart by a difference of one" {
  half = Int.max_value() / 2
  most = Int.max_value()
  expect split(half, half, most).beats(split(half - 1, half + 1, most))
  expect split(half, half, most - 1).beats(split(half, half, most))
  expect not split(half - 1, half + 1, most).beats(split(half, half, most))
}

fn product(a: Int, b: Int, c: Int) -> big.Integer { big.Integer.from_int(a).mul_int(b).mul_int(c) }

test "the ranking agrees with exact arithmetic" (a: Split, b: Split) {
  if a.cost == 0 or b.cost == 0 { return }
  left = product(a.yes.likelihood, a.no.likelihood, b.cost)
  right = product(b.yes.likelihood, b.no.likelihood, a.cost)
  if left != right { expect a.beats(b) == (left.compare(right) > 0) }
}
