// The wanted board: what the coming days need, with the shakiest first.
import time
import server/backend { Now, User }
import ./access { Viewer }
import ./promises { Offer }
import ./state { Need, State }
import ./tallies { Figures }

pub data BoardDay { key id: Text, title: Text, date: time.Date }
pub data Poster { day_id: Text, offer: Offer, figures: Figures, may_promise: Bool }

// The days have the soonest first.
pub data Board { days: List<BoardDay>, posters: List<Poster> }

export query wanted(user: User, db: State, now: Now) -> Board {
  viewer = access.viewer(db, user)
  var days = List<BoardDay>(), posters = List<Poster>()
  for (day_id, day) in db.days_in_order() {
    if day.is_over(now) { continue }
    days.push(BoardDay { id: day_id, title: day.title, date: day.date })
    for (need_id, need) in db.needs_of(day_id) {
      posters.push(poster(db, viewer, need_id, need, now))
    }
  }

  Board { days, posters: shakiest_first(posters) }
}

fn poster(db: State, viewer: Viewer, need_id: Str, need: Need, now: Moment) -> Poster {
  offer = promises.offer(db, viewer, need_id, need)
  Poster {
    day_id: need.day_id,
    figures: tallies.figures(db, viewer, need_id, need, now),
    may_promise: viewer.promise_refusal(offer.own, is_day_over: false) is none,
    offer,
  }
}

fn Poster.rank(self) -> Int { Int(@figures.all.status()) }

// The millionths of what's wanted that would be there if one family forgot.
fn Poster.sure_share(self) -> Int { @figures.all.sure() * 1_000_000 / @figures.all.wanted }

fn shakiest_first(posters: [Poster]) -> List<Poster> {
  // No need is left off, and none is listed above one that's in a worse state.
  claim is_permutation(result, posters)
  claim every i in 1..result.size {
    (result[i - 1].figures.all.status(), result[i].figures.all.status()) is not (
      :safe,
      :covered | :short,
    ) | (:covered, :short)
  }

  posters.sorted_by(poster => (poster.rank(), poster.offer.date.day_number(), poster.sure_share()))
}
