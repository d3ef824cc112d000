// What one family can do for a need. More from the family with the largest promise makes it no
// safer, and that's easy to miss.
import ./progress { Progress }
import ./supply { Count, Status, Tally }

// Each number is how many more to promise.
pub type Advice = already_safe | make_safe(Size) | cover(Size) | bring_early | needs_another_family

// The tally once a family that isn't in `others` has `amount` to bring.
pub fn with_family(others: Tally, amount: Size) -> Tally {
  Tally { ..others, promised: others.promised + amount, largest: max(others.largest, amount) }
}

// `ours` is what the family has yet to bring, and `others` is the tally without that.
pub fn for_family(others: Tally, ours: Size) -> Advice {
  spec room = (1 << 56) - others.promised  // A Tally can hold no more than this.
  claim (result is :already_safe) == (with_family(others, ours).status() is :safe)

  // A parent is asked for enough to do the job, and no more.
  claim if result is :make_safe(more) {
    every amount in 0..=room {
      (with_family(others, amount).status() is :safe) == (amount >= ours + more)
    }
  }

  claim if result is :cover(more) {
    more > 0 and every amount in 0..=room {
      (with_family(others, amount).status() is :short) == (amount < ours + more)
    }
  }

  // They're only told anything else if no promise of theirs would make it safe.
  claim if result is :cover(_) | :bring_early | :needs_another_family {
    every amount in 0..=room { with_family(others, amount).status() is not :safe }
  }

  claim if result is :bring_early {
    others.in_hand + ours + others.promised - others.largest >= others.wanted
  }

  status = with_family(others, ours).status()
  if status is :safe { return :already_safe }
  if others.status() is :covered { return :make_safe(others.wanted - others.sure() - ours) }
  if status is :short { return :cover(others.wanted - others.expected() - ours) }
  if others.sure() + ours >= others.wanted { :bring_early } else { :needs_another_family }
}

// How a need would stand if a parent's promise were changed to `promised`. `ours` includes what's
// to come of `own`. src/previews.stet proves that this is what then happens.
pub fn status_after(others: Tally, ours: Size, own: Progress, promised: Count) -> Status {
  changed = Progress { ..own, promised }
  with_family(others, ours - own.to_come(false) + changed.to_come(false)).status()
}
