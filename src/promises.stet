// A parent's own promises.
import calls { Seen }
import time
import server/backend { Now, Tx, User }
import server/private_rows { Private }
import ../share/progress { Progress }
import ../share/start_time { StartTime }
import ../share/supply { Count, Quantity }
import ./access { Viewer }
import ./emails/heard
import ./facts
import ./state { Day, Need, PromiseKey, State }

// What a parent saw when they chose how many to bring. What's left of `own` isn't counted while
// they're in no family.
pub data Offer {
  key need_id: Text,
  name: Text,
  note: Text,
  date: time.Date,
  start: StartTime,
  own: Progress,
  is_counted: Bool,
}

// Whether an offer has a need as it's saved, and this user's own promise of it and nobody else's.
pub spec fn is_true_offer(offer: Offer, db: State, user_id: Str) -> Bool {
  need = db.needs.row(offer.need_id) else return false
  day = db.days.row(need.day_id) else return false
  offer.name == need.name
    and offer.note == need.note
    and offer.date == day.date
    and offer.start == day.start
    and offer.own == facts.progress(db, (offer.need_id, user_id))
    and offer.is_counted == (db.families.row(user_id) is not none)
}

pub fn offer(db: State, viewer: Viewer, need_id: Str, need: Need) -> Offer {
  proved require identical(db.needs.row(need_id), some(need))
  claim succeeds == (db.days.row(need.day_id) is not none)
  claim if succeeds {
    result.need_id == need_id and is_true_offer(result, db, viewer.id)
  }

  day = db.day(need.day_id)
  Offer {
    need_id,
    name: need.name,
    note: need.note,
    date: day.date,
    start: day.start,
    own: viewer.progress(db, need_id, viewer.id),
    is_counted: db.families.has(viewer.id),
  }
}

// All that a parent has promised for one day.
pub data Bag {
  key day_id: Text,
  title: Text,
  date: time.Date,
  start: StartTime,
  has_started: Bool,
  is_over: Bool,
  offers: List<Offer>,
}

// The earliest day comes first.
export query mine(user: User, db: State, now: Now) -> List<Bag> {
  claim succeeds == (user.role >= 1 or db.families.row(user.id) is not none)
  claim if fails {
    fails calls.CallError(refusal) and identical(refusal, access.waiting())
  }

  claim if succeeds { identical(result, bags_of(db, user.id, now)) }

  viewer = access.viewer(db, user)
  bags = db.days_in_order().map(((day_id, day)) => bag(db, viewer, day_id, day, now))
  prove identical(
    bags,
    db.days_in_order().map(((day_id, day)) => bag_of(db, user.id, day_id, day, now)),
  )
  bags.filter(it => not it.offers.is_empty())
}

fn bag(db: State, viewer: Viewer, day_id: Str, day: Day, now: Moment) -> Bag {
  proved require identical(db.days.row(day_id), some(day))
  claim succeeds and identical(result, bag_of(db, viewer.id, day_id, day, now))

  offers = db.needs_of(day_id)
    .map(((id, need)) => offer(db, viewer, id, need))
    .filter(it => it.own.promised > 0)
  Bag {
    day_id,
    title: day.title,
    date: day.date,
    start: day.start,
    has_started: day.has_started(now),
    is_over: day.is_over(now),
    offers,
  }
}

// Each day for which this user has promised something.
pub spec fn bags_of(db: State, user_id: Text, now: Moment) -> [Bag] {
  db.days_in_order()
    .map(((day_id, day)) => bag_of(db, user_id, day_id, day, now))
    .filter(it => it.offers.size > 0)
}

pub spec fn bag_of(db: State, user_id: Text, day_id: Text, day: Day, now: Moment) -> Bag {
  offers = db.needs_of(day_id).map(((need_id, need)) => Offer {
    need_id,
    name: need.name,
    note: need.note,
    date: day.date,
    start: day.start,
    own: facts.progress(db, (need_id, user_id)),
    is_counted: db.families.row(user_id) is not none,
  })

  Bag {
    day_id,
    title: day.title,
    date: day.date,
    start: day.start,
    has_started: now >= day.starts_at,
    is_over: now >= day.ends_at,
    offers: offers.filter(it => it.own.promised > 0),
  }
}

// `quantity` replaces what the parent had promised, and 0 takes the promise back. It may be more
// than is wanted, since spares are what make a need safe.
export mutation set(user: User, edit db: State, edit tx: Tx, seen: Seen<Offer>, quantity: Count) {
  spec key = (seen.value.need_id, user.id)
  spec is_open =
    (old db).needs.row(key.0) is some(it) and facts.is_open(old db, it.day_id, old tx.now)

  // Any parent can change their promise until filming starts, if their screen is up to date.
  claim succeeds
    == ((old db).families.row(user.id) is not none
      and is_open
      and is_true_offer(seen.value, old db, user.id)
      and not facts.is_missed(old db, key)
      and quantity >= facts.arrived(old db, key))
  claim if succeeds { has_only_set(old db, db, key, quantity) }

  viewer = access.viewer(db, user)
  need_id = seen.value.need_id
  need = db.need(need_id)
  current = offer(db, viewer, need_id, need)
  day = db.day(need.day_id)
  if viewer.promise_refusal(current.own, day, tx.now) is some(reason) {
    fail calls.forbidden(reason)
  }

  seen.check_unchanged(current)
  brought = current.own.arrived
  if quantity < brought {
    fail calls.invalid("You've already brought {brought}, so it can't be fewer.", field: "quantity")
  }

  match Quantity.of(quantity) {
    some(promised) => db.promises.put((need_id, viewer.id), Private(viewer.id, promised))
    none => db.promises.remove((need_id, viewer.id))
  }

  saved = Progress { ..current.own, promised: quantity }
  heard.by_promising(edit db, need.day_id, viewer.id, day, saved)
}

// Whether one promise is now `quantity`, and nothing else has changed but what its parent has
// heard.
pub spec fn has_only_set(before: State, after: State, key: PromiseKey, quantity: Int) -> Bool {
  identical(after, State { ..before, promises: after.promises, heard: after.heard })
    and after.heard.differs_only_at(before.heard, (before.needs.row(key.0)?.day_id else "", key.1))
    and after.promises.differs_only_at(before.promises, key)
    and facts.promised(after, key) == quantity
    and (after.promises.row(key) is none) == (quantity == 0)
}
