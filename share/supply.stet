// Whether there's enough of something. The server decides with these functions, and the page uses
// them to tell a parent what a promise would do.

pub type Quantity = Int where 1 <= it <= 999, "Choose a number from 1 to 999."
pub type Count = Int where 0 <= it <= 999, "Choose a number from 0 to 999."

// In order, from the shakiest.
pub type Status = short | covered | safe

// What one parent has yet to bring. A family may have several.
pub data Pledge { family: Text, amount: Count }

// The figures for one need, which name nobody. `promised` is all that's still to come, and
// `largest` is the most of it that any one family has to bring. `in_hand` includes
// `from_cupboard`.
pub data Tally {
  wanted: Quantity,
  in_hand: Size,
  promised: Size,
  largest: Size,
  from_cupboard: Count = 0,
} where largest <= promised

pub fn family_total(pledges: [Pledge], family: Str) -> Int {
  pledges.sum(pledge => if pledge.family == family { pledge.amount } else { 0 })
}

// What would be there on the day if `family` brought nothing more, and everyone else kept their
// word.
pub spec fn left_without(in_hand: Int, pledges: [Pledge], family: Str) -> Int {
  in_hand + pledges.filter(pledge => pledge.family != family).sum(pledge => pledge.amount)
}

// Whether a tally adds up these pledges, and is sure of just as much as is left if the worst family
// forgets.
pub spec fn is_tally_of(figures: Tally, pledges: [Pledge]) -> Bool {
  worst = figures.in_hand + figures.promised - figures.largest
  figures.promised == pledges.sum(pledge => pledge.amount)
    and (every family: Text { left_without(figures.in_hand, pledges, family) >= worst })
    and (any family: Text { left_without(figures.in_hand, pledges, family) == worst })
}

pub fn tally(
  wanted: Quantity,
  in_hand: Size,
  pledges: [Pledge],
  from_cupboard: Count = 0,
) -> Tally {
  claim result.wanted == wanted
    and result.in_hand == in_hand
    and result.from_cupboard == from_cupboard
  claim is_tally_of(result, pledges)

  // A need is short just when there wouldn't be enough even with every promise kept.
  claim (result.status() is :short) == (in_hand + pledges.sum(pledge => pledge.amount) < wanted)

  // No family can leave a safe need short by forgetting.
  claim if result.status() is :safe {
    every family: Text { left_without(in_hand, pledges, family) >= wanted }
  }

  // The board only goes on asking for a covered need if some family could.
  claim if result.status() is :covered {
    any pledge in pledges { left_without(in_hand, pledges, pledge.family) < wanted }
  }

  promised = pledges.sum(pledge => pledge.amount)
  largest = pledges.map(pledge => family_total(pledges, pledge.family)).max() else 0
  prove every family: Text {
    left_without(in_hand, pledges, family) >= in_hand + promised - largest
  } by {
    forgetting_loses_only_own(in_hand, pledges, family)
  }

  spec worst: Text =
    pledges.first_where(it => family_total(pledges, it.family) == largest)?.family else ""
  prove family_total(pledges, worst) == largest
  proof forgetting_loses_only_own(in_hand, pledges, worst)
  prove left_without(in_hand, pledges, worst) == in_hand + promised - largest

  Tally { wanted, in_hand, promised, largest, from_cupboard }
}

proof fn forgetting_loses_only_own(in_hand: Int, pledges: [Pledge], family: Str) {
  claim left_without(in_hand, pledges, family)
    == in_hand + pledges.sum(pledge => pledge.amount) - family_total(pledges, family)
  claim family_total(pledges, family) == 0 or any pledge in pledges { pledge.family == family }
}

// What there will be if every promise is kept.
pub fn Tally.expected(self) -> Int { @in_hand + @promised }

// What there will be if the family with the most to bring forgets.
pub fn Tally.sure(self) -> Int { @expected() - @largest }

pub fn Tally.status(self) -> Status {
  if @sure() >= @wanted { return :safe }
  if @expected() >= @wanted { :covered } else { :short }
}
