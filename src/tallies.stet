// Adds up everyone's promises of a need. This reads rows that are private, and gives out only
// figures that name nobody.
import server/private_rows
import ../share/supply { Pledge, Tally }
import ./access { Viewer }
import ./state { Need, State }

// `others` leaves out what the viewer's family has yet to bring, which is `ours`.
pub data Figures { all: Tally, others: Tally, ours: Size }

pub fn figures(db: State, viewer: Viewer, need_id: Str, need: Need, now: Moment) -> Figures {
  is_over = db.day(need.day_id).is_over(now)
  var in_hand: Size = need.in_stock, pledges = List<Pledge>()
  for (_, parent_id) in db.promises.all().under(need_id).keys() {
    progress = db.progress(private_rows.read_as(parent_id), need_id)
    in_hand += progress.arrived

    // Nothing more can be expected from someone who has left.
    family = db.families.get(parent_id) else continue
    pledges.push(Pledge { family, amount: progress.to_come(is_over) })
  }

  all = supply.tally(need.wanted, in_hand, pledges)
  others = supply.tally(need.wanted, in_hand, pledges.filter(it => it.family != viewer.family))
  Figures { all, others, ours: all.promised - others.promised }
}
