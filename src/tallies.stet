// Adds up everyone's promises of a need. This reads rows that are private, and gives out only
// figures that name nobody.
import server/private_rows
import ../share/supply { Pledge, Tally }
import ./access { Viewer }
import ./facts
import ./shares { Shares }
import ./state { Need, State }

// `others` leaves out what the viewer's family has yet to bring, which is `ours`.
pub data Figures { all: Tally, others: Tally, ours: Size }

// How many of a need have come from the parents.
pub fn ticked_off(db: State, need_id: Str) -> Size {
  claim result == facts.ticked_off(db, need_id)

  db.promises_of(need_id)
    .sum(((_, parent_id)) => Int(db.progress(private_rows.read_as(parent_id), need_id).arrived))
}

// How many are at school for a need, apart from its share of the cupboard.
pub fn here_without_share(db: State, need_id: Str, need: Need) -> Size {
  claim result == facts.here_without_share(db, need_id, need)

  need.in_stock + ticked_off(db, need_id)
}

pub fn figures(
  db: State,
  viewer: Viewer,
  shared: Shares,
  need_id: Str,
  need: Need,
  now: Moment,
) -> Figures {
  proved require shared.are_true(db), identical(db.needs.row(need_id), some(need))
  claim succeeds == (db.days.row(need.day_id) is not none)

  // A need is called safe just when no family's forgetting could leave it short.
  claim if succeeds {
    facts.is_true_status(result.all.status(), db, need_id, need, now)
  }

  claim if succeeds {
    facts.is_true_tally(result.all, db, need_id, need, now, none)
  }

  claim if succeeds {
    facts.is_true_tally(result.others, db, need_id, need, now, viewer.family)
  }

  claim if succeeds { result.ours == result.all.promised - result.others.promised }

  is_over = db.day(need.day_id).is_over(now)
  share = shared.of(db, need_id, need)
  var in_hand: Size = need.in_stock + share, pledges = List<Pledge>()
  keys = db.promises_of(need_id)
  for done, (_, parent_id) in keys {
    invariant in_hand == need.in_stock + share + keys[..done].sum(key => facts.arrived(db, key))
    invariant every one: Text?, another: Text? {
      sum_without(pledges, one, another)
        == keys[..done].sum(key => facts.kept(db, key, not is_over, one, another))
    }

    progress = db.progress(private_rows.read_as(parent_id), need_id)
    in_hand += progress.arrived

    // Nothing more can be expected from someone who has left.
    family = db.families.get(parent_id) else continue
    pledges.push(Pledge { family, amount: progress.to_come(is_over) })
  }

  all = supply.tally(need.wanted, in_hand, pledges, from_cupboard: share)
  others = supply.tally(
    need.wanted,
    in_hand,
    pledges.filter(it => it.family != viewer.family),
    from_cupboard: share,
  )

  prove every one: Text?, another: Text? {
    in_hand + sum_without(pledges, one, another)
      == facts.on_the_day(db, need_id, need, now, one, another)
  }

  proof agrees(all, pledges, none, db, need_id, need, now)
  proof agrees(others, pledges, viewer.family, db, need_id, need, now)
  Figures { all, others, ours: all.promised - others.promised }
}

spec fn sum_without(pledges: [Pledge], one: Text?, another: Text?) -> Int {
  pledges.sum(it => if it.family == one or it.family == another { 0 } else { it.amount })
}

// If the pledges add up as the saved rows do, so does a tally of them.
proof fn agrees(
  tally: Tally,
  pledges: [Pledge],
  left_out: Text?,
  db: State,
  id: Str,
  need: Need,
  now: Moment,
) {
  spec rest = if left_out is none { pledges } else { pledges.filter(it => it.family != left_out) }

  require tally.wanted == need.wanted, tally.in_hand == facts.here(db, id, need)
  require tally.from_cupboard == facts.cupboard_share(db, id, need), supply.is_tally_of(tally, rest)
  require every one: Text?, another: Text? {
    tally.in_hand + sum_without(pledges, one, another)
      == facts.on_the_day(db, id, need, now, one, another)
  }

  claim facts.is_true_tally(tally, db, id, need, now, left_out)

  leaving_out(tally.in_hand, pledges, left_out, "")
  prove every family: Text {
    supply.left_without(tally.in_hand, rest, family)
      == tally.in_hand + sum_without(pledges, left_out, family)
  } by {
    leaving_out(tally.in_hand, pledges, left_out, family)
  }
}

proof fn leaving_out(in_hand: Int, pledges: [Pledge], one: Text?, another: Text) {
  spec rest = if one is none { pledges } else { pledges.filter(it => it.family != one) }
  claim rest.sum(it => it.amount) == sum_without(pledges, one, none)
  claim supply.left_without(in_hand, rest, another) == in_hand + sum_without(pledges, one, another)

  if pledges.size > 0 {
    leaving_out(in_hand, pledges[..pledges.size - 1], one, another)
  }
}
