import ./supply { Count, Pledge, Quantity }

test "a family is told what it can do" {
  nobody = Tally { wanted: 6, in_hand: 1, promised: 0, largest: 0 }
  expect for_family(nobody, 2) == :cover(3)
  expect for_family(nobody, 5) == :bring_early

  one_family = Tally { wanted: 6, in_hand: 1, promised: 9, largest: 9 }
  expect for_family(one_family, 2) == :make_safe(3)
  expect for_family(one_family, 5) == :already_safe

  half = Tally { wanted: 6, in_hand: 0, promised: 3, largest: 3 }
  expect for_family(half, 5) == :needs_another_family
  expect for_family(half, 6) == :bring_early
}

test "adding a family to a tally is the same as counting afresh" (
  wanted: Quantity,
  amounts: List<(Bool, Count)>,
  ours: Count,
) {
  pledges = amounts.map(((is_berg, amount)) => Pledge {
    family: if is_berg { "Berg" } else { "Cruz" },
    amount,
  })

  expect with_family(supply.tally(wanted, 2, pledges), ours)
    == supply.tally(wanted, 2, pledges + [Pledge { family: "Okafor", amount: ours }])
}
