// Adds up everyone's promises of a need. This reads rows that are private, and gives out only
// figures that name nobody.
import server/private_rows
import ../share/supply { Pledge, Tally }
import ./access { Viewer }
import ./state { Need, State }

// `others` leaves out what the viewer's family has yet to bring, which is `ours`.
pub data Figures { all: Tally, others: Tally, ours: Size }

pub fn figures(db: State, viewer: Viewer, need_id: Str, need: Need, now: Moment) -> Figures {
  is_over = db.day(need.day_id).is_over(now)
  var pledges = List<Pledge>()
  for ((_, parent_id), stored) in db.promises.all().under(need_id).to_list() {
    // Nothing more can be expected from someone who has left, or for a day that's over.
    if not is_over and db.families.get(parent_id) is some(family) {
      pledges.push(Pledge { family, amount: stored.read(private_rows.read_as(parent_id)) else 0 })
    }
  }

  all = supply.tally(need.wanted, need.in_stock, pledges)
  others =
    supply.tally(need.wanted, need.in_stock, pledges.filter(it => it.family != viewer.family))
  Figures { all, others, ours: all.promised - others.promised }
}
