// The wanted board: what the coming days need, with the soonest and shakiest first.
import calls
import time
import server/backend { Now, User }
import ./access { Viewer }
import ./facts
import ./promises { Offer }
import ./shares { Shares }
import ./state { Need, State }
import ./tallies { Figures }

pub data BoardDay { key id: Text, title: Text, date: time.Date }

pub data Poster {
  day_id: Text,
  offer: Offer,
  figures: Figures,
  has_started: Bool,
  may_promise: Bool,
}

// The days have the soonest first.
pub data Board { days: List<BoardDay>, posters: List<Poster> }

export query wanted(user: User, db: State, now: Now) -> Board {
  claim succeeds == (user.role >= 1 or db.families.row(user.id) is not none)
  claim if fails {
    fails calls.CallError(refusal) and identical(refusal, access.waiting())
  }

  // Every need of a coming day is there once, as it really stands, and nothing else is.
  claim if succeeds {
    every id: Text {
      if db.needs.row(id) is some(need) and facts.is_coming(db, need.day_id, now) {
        any poster in result.posters { poster.offer.need_id == id }
      }
    }
  }

  claim if succeeds { result.posters.all_distinct(poster => poster.offer.need_id) }
  claim if succeeds {
    every poster in result.posters { is_true_poster(poster, db, user.id, now) }
  }

  claim if succeeds {
    is_shakiest_first(result.posters) and buries_nothing(result.posters)
  }

  claim if succeeds { are_coming_days(result.days, db, now) }

  // Nothing is left to chance, or to a private row (privacy.stet).
  claim if succeeds {
    result.posters.strictly_sorted((a, b) => a.place() < b.place())
  }

  claim if succeeds { identical(result.days, coming_days(db, now)) }

  viewer = access.viewer(db, user)
  (days, shared) = (coming_days(db, now), shares.share_out(db))
  var posters = List<Poster>()
  for done, day in days {
    invariant every it in posters { is_true_poster(it, db, user.id, now) }
    invariant every it in posters {
      any i in 0..done { days[i].id == it.day_id }
    }

    invariant posters.all_distinct(it => it.offer.need_id)
    invariant every i in 0..done {
      every id: Text {
        if db.needs.row(id)?.day_id == days[i].id {
          any it in posters { it.offer.need_id == id }
        }
      }
    }

    posters.append(posters_for(db, viewer, shared, day.id, now))
  }

  Board { days, posters: shakiest_first(posters) }
}

pub fn coming_days(db: State, now: Moment) -> List<BoardDay> {
  claim are_coming_days(result, db, now)

  db.days_in_order()
    .filter(((_, day)) => not day.is_over(now))
    .map(((id, day)) => BoardDay { id, title: day.title, date: day.date })
}

fn posters_for(
  db: State,
  viewer: Viewer,
  shared: Shares,
  day_id: Str,
  now: Moment,
) -> List<Poster> {
  proved require shared.are_true(db)
  proved require facts.is_coming(db, day_id, now), viewer.family == db.families.row(viewer.id)
  claim succeeds and result.all_distinct(it => it.offer.need_id)
  claim succeeds and every it in result {
    it.day_id == day_id and is_true_poster(it, db, viewer.id, now)
  }

  claim succeeds and every id: Text {
    if db.needs.row(id)?.day_id == day_id {
      any it in result { it.offer.need_id == id }
    }
  }

  db.needs_of(day_id).map(((need_id, need)) => poster(db, viewer, shared, need_id, need, now))
}

fn poster(
  db: State,
  viewer: Viewer,
  shared: Shares,
  need_id: Str,
  need: Need,
  now: Moment,
) -> Poster {
  proved require identical(db.needs.row(need_id), some(need)), facts.is_coming(db, need.day_id, now)
  proved require viewer.family == db.families.row(viewer.id), shared.are_true(db)
  claim succeeds and result.offer.need_id == need_id and is_true_poster(result, db, viewer.id, now)

  (day, offer) = (db.day(need.day_id), promises.offer(db, viewer, need_id, need))
  Poster {
    day_id: need.day_id,
    figures: tallies.figures(db, viewer, shared, need_id, need, now),
    has_started: day.has_started(now),
    may_promise: viewer.promise_refusal(offer.own, day, now) is none,
    offer,
  }
}

fn Poster.rank(self) -> Int { Int(@figures.all.status()) }

// The millionths of what's wanted that would be there if one family forgot.
fn Poster.sure_fraction(self) -> Int { @figures.all.sure() * 1_000_000 / @figures.all.wanted }

// Needs that tie are in the order of posting, by day and then by need.
pub fn Poster.place(self) -> (Bool, Int, Int, Int, Str, Str) {
  is_safe = @figures.all.status() is :safe
  (is_safe, @offer.date.day_number(), @rank(), @sure_fraction(), @day_id[..], @offer.need_id[..])
}

fn shakiest_first(posters: [Poster]) -> List<Poster> {
  proved require posters.all_distinct(poster => poster.offer.need_id)
  claim is_permutation(result, posters)
  claim result.strictly_sorted((a, b) => a.place() < b.place())
  claim is_shakiest_first(result)
  claim buries_nothing(result)

  sorted = posters.sorted_by(poster => poster.place())
  prove every i in 1..sorted.size { may_come_before(sorted[i - 1], sorted[i]) } by {
    (a, b) = (sorted[i - 1].figures.all, sorted[i].figures.all)
    millionths_are_enough(a.sure(), a.wanted, b.sure(), b.wanted)
  }

  sorted
}

// Two different fractions of at most 999 differ by over a millionth, so rounding never makes a tie.
proof fn millionths_are_enough(a: Int, of_a: Int, b: Int, of_b: Int) {
  require a >= 0, b >= 0, 1 <= of_a <= 999, 1 <= of_b <= 999
  claim if a * 1_000_000 / of_a <= b * 1_000_000 / of_b { a * of_b <= b * of_a }
}

// Whether these are just the days that aren't over, each once, with the soonest first.
spec fn are_coming_days(days: [BoardDay], db: State, now: Moment) -> Bool {
  (every it in days {
    db.days.row(it.id) is some(day)
      and now < day.ends_at
      and it.title == day.title
      and it.date == day.date
  })
    and (every id: Text {
      if facts.is_coming(db, id, now) {
        any it in days { it.id == id }
      }
    })
    and days.all_distinct(it => it.id)
    and (every i in 1..days.size { days[i - 1].date <= days[i].date })
}

// Needs that aren't safe come before those that are. Within each, the sooner date comes first, then
// short before covered, and then the need with the smallest fraction left if one family forgot.
spec fn is_shakiest_first(posters: [Poster]) -> Bool {
  every i in 1..posters.size { may_come_before(posters[i - 1], posters[i]) }
}

spec fn may_come_before(upper: Poster, lower: Poster) -> Bool {
  (a, b) = (upper.figures.all, lower.figures.all)
  if (a.status() is :safe) != (b.status() is :safe) { return b.status() is :safe }
  if upper.offer.date != lower.offer.date { return upper.offer.date < lower.offer.date }
  if a.status() != b.status() { return a.status() is :short }
  a.sure() * b.wanted <= b.sure() * a.wanted
}

// Whether each need that isn't safe has nothing above it that's safe, or for a later date.
spec fn buries_nothing(posters: [Poster]) -> Bool {
  every i in 0..posters.size {
    if posters[i].figures.all.status() is not :safe {
      every above in 0..i {
        posters[above].figures.all.status() is not :safe
          and posters[above].offer.date <= posters[i].offer.date
      }
    }
  }
}

// Whether a poster is of a need for a coming day, and shows this user what the saved rows say.
pub spec fn is_true_poster(poster: Poster, db: State, user_id: Str, now: Moment) -> Bool {
  Poster { day_id, offer, figures, has_started, may_promise } = poster
  need = db.needs.row(offer.need_id) else return false
  family = db.families.row(user_id)
  day_id == need.day_id
    and facts.is_coming(db, day_id, now)
    and promises.is_true_offer(offer, db, user_id)
    and facts.is_true_status(figures.all.status(), db, offer.need_id, need, now)
    and facts.is_true_tally(figures.all, db, offer.need_id, need, now, none)
    and facts.is_true_tally(figures.others, db, offer.need_id, need, now, family)
    and figures.ours == figures.all.promised - figures.others.promised
    and has_started == (not facts.is_open(db, day_id, now))
    and may_promise == (family is not none and not has_started and not offer.own.is_missed)
}
