// Proves that what a parent is told a promise would do is what it does. Nothing calls this code.
import ../share/advice
import ../share/supply { Count, Tally }
import ./board { Poster }
import ./facts
import ./promises
import ./state { Need, PromiseKey, State }
import ./sums

// `board.wanted` claims the first condition, and `promises.set` the second. So if nobody else does
// anything in between, the status that the form shows is the one that the need then has.
pub proof fn preview_comes_true(
  poster: Poster,
  before: State,
  after: State,
  user_id: Text,
  quantity: Count,
  now: Moment,
) {
  spec (id, others, ours) = (poster.offer.need_id, poster.figures.others, poster.figures.ours)

  require board.is_true_poster(poster, before, user_id, now), poster.may_promise
  require promises.has_only_set(before, after, (id, user_id), quantity)

  // One of `State.invariants` says that an arrival is of a promise.
  require before.promises.row((id, user_id)) is not none or poster.offer.own.arrived == 0
  require quantity >= poster.offer.own.arrived

  claim if advice.status_after(others, ours, poster.offer.own, quantity) returns status {
    after.needs.row(id) is some(need) and facts.is_true_status(status, after, id, need, now)
  }

  if after.needs.row(id) is some(need) {
    family = before.families.row(user_id)
    facts.forgetting_loses(before, id, need, now, family, none)
    prove ours == facts.owed(before, id, true, family)
    facts.shares_agree(before, after, id, need)
    facts.tallies_agree(others, before, after, id, need, now, family)
    owed_changes(before, after, id, user_id, quantity)
    prove facts.owed(after, id, true, family)
      == ours - poster.offer.own.to_come(false) + max(0, quantity - poster.offer.own.arrived)
    status_with_family(others, after, id, need, now, family)
  }
}

proof fn owed_changes(before: State, after: State, id: Text, user_id: Text, quantity: Count) {
  spec (own, family) = ((id, user_id), before.families.row(user_id))

  require promises.has_only_set(before, after, own, quantity)

  claim facts.owed(after, id, true, family) - facts.outstanding(after, own, true)
    == facts.owed(before, id, true, family) - facts.outstanding(before, own, true)

  sums.agree_but_at(
    facts.promises_of(before, id),
    key => facts.owed_by_promise(before, key, true, family),
    facts.promises_of(after, id),
    key => facts.owed_by_promise(after, key, true, family),
    own,
  )
}

// The other families' figures are enough to tell a need's status, whatever one family owes.
proof fn status_with_family(
  others: Tally,
  db: State,
  id: Str,
  need: Need,
  now: Moment,
  family: Text?,
) {
  spec ours = facts.owed(db, id, facts.is_coming(db, need.day_id, now), family)
  spec survives = every other: Text {
    facts.on_the_day(db, id, need, now, none, other) >= need.wanted
  }

  require facts.is_true_tally(others, db, id, need, now, family), family is not none

  claim facts.on_the_day(db, id, need, now, none, none) == others.expected() + ours
  claim survives == (others.expected() >= need.wanted and others.sure() + ours >= need.wanted)

  facts.forgetting_loses(db, id, need, now, family, none)
  prove facts.on_the_day(db, id, need, now, none, family) == others.expected()
  prove every other: Text {
    facts.on_the_day(db, id, need, now, none, other)
      == if other == family {
        others.expected()
      } else {
        facts.on_the_day(db, id, need, now, family, other) + ours
      }
  } by {
    facts.forgetting_loses(db, id, need, now, family, other)
  }
}
