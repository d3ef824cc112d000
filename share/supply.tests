fn pledge(family: Str, amount: Count) -> Pledge { Pledge { family, amount } }

test "a need is short, covered or safe" {
  expect tally(6, 0, []).status() is :short
  expect tally(6, 2, [pledge("Berg", 3)]).status() is :short
  expect tally(6, 2, [pledge("Berg", 4)]).status() is :covered
  expect tally(6, 2, [pledge("Berg", 4), pledge("Cruz", 3)]).status() is :covered
  expect tally(6, 2, [pledge("Berg", 4), pledge("Cruz", 4)]).status() is :safe
  expect tally(6, 6, []).status() is :safe
}

test "no promise is large enough to make a need safe by itself" {
  expect tally(1, 0, [pledge("Berg", 999)]).status() is :covered
}

test "two parents in one family can't back each other up" {
  pledges = [pledge("Berg", 3), pledge("Cruz", 4), pledge("Berg", 3)]
  expect tally(6, 0, pledges) == Tally { wanted: 6, in_hand: 0, promised: 10, largest: 6 }
  expect tally(6, 0, pledges).status() is :covered
}

test "when families tie for the largest promise, only one of them is left out" {
  expect tally(6, 0, [pledge("Berg", 3), pledge("Cruz", 3), pledge("Dahl", 3)]).status() is :safe
}
