// Proves that nothing a parent is sent shows that someone else failed to bring something. Each
// proof compares two states, `a` and `b`, and nothing calls this code. It covers every export that
// reads the club's rows and that a parent may call, so add any new one here.
import calls { Seen }
import server/backend { Now, Tx, User }
import ../share/progress { Progress }
import ../share/supply { Count, Tally }
import ./account
import ./board { Poster }
import ./facts
import ./promises { Offer }
import ./state { Day, Need, PromiseKey, State }

// Whether two states differ only in other people's promises and arrivals, and in who has heard of
// a move, which would show who wasn't being counted on.
spec fn differ_only_in_others(a: State, b: State, user_id: Text) -> Bool {
  identical(b, State { ..a, promises: b.promises, arrivals: b.arrivals, heard: b.heard })
    and every id: Text {
      identical(a.promises.row((id, user_id)), b.promises.row((id, user_id)))
        and identical(a.arrivals.row((id, user_id)), b.arrivals.row((id, user_id)))
    }
}

// Whether each need of a coming day has the same totals in both, with the user's family and
// without.
spec fn have_same_totals(a: State, b: State, user_id: Text, now: Moment) -> Bool {
  family = a.families.row(user_id)
  every id: Text, tally: Tally {
    if a.needs.row(id) is some(need) and facts.is_coming(a, need.day_id, now) {
      facts.is_true_tally(tally, a, id, need, now, none)
          == facts.is_true_tally(tally, b, id, need, now, none)
        and facts.is_true_tally(tally, a, id, need, now, family)
          == facts.is_true_tally(tally, b, id, need, now, family)
    }
  }
}

// ## What a reply depends on
// The two queries claim that their only refusal is `access.waiting`, for someone who's in no
// family.

// The board shows nothing of other people's promises but the totals.
pub proof fn board_shows_only_totals(a: State, b: State, user: User, now: Now) {
  require differ_only_in_others(a, b, user.id), have_same_totals(a, b, user.id, now)
  claim if board.wanted(user, a, now) returns first and board.wanted(user, b, now) returns second {
    identical(first, second)
  }

  if board.wanted(user, a, now) returns first and board.wanted(user, b, now) returns second {
    prove every it in first.posters { second.posters.has(it) } by {
      is_in_both(it, second.posters, a, b, user.id, now)
    }

    prove every it in second.posters { first.posters.has(it) } by {
      is_in_both(it, first.posters, b, a, user.id, now)
    }

    same_members_sorted(first.posters, second.posters, (x, y) => x.place() < y.place())
  }
}

// A parent's own screens show nothing of them at all.
pub proof fn own_list_shows_nothing(a: State, b: State, user: User, now: Now) {
  require differ_only_in_others(a, b, user.id)
  claim if promises.mine(user, a, now) returns first
      and promises.mine(user, b, now) returns second {
    identical(first, second)
  }

  claim identical(account.me(user, a), account.me(user, b))

  prove every (id, day) in a.days_in_order() {
    identical(promises.bag_of(a, user.id, id, day, now), promises.bag_of(b, user.id, id, day, now))
  } by {
    same_bag(a, b, user.id, id, day, now)
  }

  prove identical(promises.bags_of(a, user.id, now), promises.bags_of(b, user.id, now))
}

// Nor does whether a promise is refused, or why.
pub fn promising_shows_nothing(
  edit a: State,
  edit b: State,
  edit tx: Tx,
  user: User,
  seen: Seen<Offer>,
  quantity: Count,
) -> ProofOnly<Bool> fails nothing {
  proved require differ_only_in_others(a, b, user.id)
  claim result

  first = refusal(() => promises.set(user, edit a, edit tx, seen, quantity))
  second = refusal(() => promises.set(user, edit b, edit tx, seen, quantity))
  proof_only(identical(first, second))
}

fn refusal<E>(call: fn() fails E) -> E? {
  call() catch failure { return failure }
  none
}

// ## What the totals hide

// When a teacher marks someone else's promise as not coming, as in `a`, the totals are just as if
// its parent had taken back the rest, as in `b`, where they haven't failed. That holds in the
// user's own family too, though `b` can only come about before filming starts.
pub proof fn failing_looks_like_taking_back(
  a: State,
  b: State,
  user_id: Text,
  key: PromiseKey,
  now: Moment,
) {
  require key.1 != user_id, identical(b, State { ..a, promises: b.promises, arrivals: b.arrivals })
  require b.promises.differs_only_at(a.promises, key), b.arrivals.differs_only_at(a.arrivals, key)
  require a.promises.row(key) is not none, facts.is_missed(a, key)
  require facts.progress(b, key)
    == Progress { promised: facts.arrived(a, key), arrived: facts.arrived(a, key) }
  claim differ_only_in_others(a, b, user_id) and have_same_totals(a, b, user_id, now)
  claim facts.not_brought(b, key, true) == 0 and facts.not_brought(b, key, false) == 0

  totals_are_same(a, b, user_id, now)
}

// Once a day is over and has taken its shares, it makes no difference what anyone else promised for
// it, or brought. Until it has, its arrivals are those of its start, when they were on the board.
pub proof fn past_days_are_hidden(a: State, b: State, user_id: Text, now: Moment) {
  require differ_only_in_others(a, b, user_id)
  require every key: PromiseKey {
    if is_on_board(a, key.0, now) or is_in_line(a, key.0) {
      identical(a.promises.row(key), b.promises.row(key))
        and identical(a.arrivals.row(key), b.arrivals.row(key))
    }
  }

  claim have_same_totals(a, b, user_id, now)

  totals_are_same(a, b, user_id, now)
}

spec fn is_on_board(db: State, need_id: Text, now: Moment) -> Bool {
  db.needs.row(need_id) is some(need) and facts.is_coming(db, need.day_id, now)
}

spec fn is_in_line(db: State, need_id: Text) -> Bool {
  db.needs.row(need_id) is some(need) and facts.is_in_line(db, need)
}

// ## Lemmas

proof fn totals_are_same(a: State, b: State, user_id: Text, now: Moment) {
  require differ_only_in_others(a, b, user_id)
  require every key: PromiseKey {
    if is_on_board(a, key.0, now) or is_in_line(a, key.0) {
      facts.counted(a, key) == facts.counted(b, key)
        and facts.outstanding(a, key, true) == facts.outstanding(b, key, true)
    }
  }

  claim have_same_totals(a, b, user_id, now)

  prove every id: Text, tally: Tally, left_out: Text? {
    if a.needs.row(id) is some(need) and facts.is_coming(a, need.day_id, now) {
      facts.is_true_tally(tally, a, id, need, now, left_out)
        == facts.is_true_tally(tally, b, id, need, now, left_out)
    }
  } by {
    if a.needs.row(id) is some(need) and facts.is_coming(a, need.day_id, now) {
      facts.shares_agree(a, b, id, need)
      facts.tallies_agree(tally, a, b, id, need, now, left_out)
    }
  }
}

proof fn is_in_both(
  poster: Poster,
  posters: [Poster],
  a: State,
  b: State,
  user_id: Text,
  now: Moment,
) {
  require differ_only_in_others(a, b, user_id), have_same_totals(a, b, user_id, now)
  require board.is_true_poster(poster, a, user_id, now)
  require every it in posters { board.is_true_poster(it, b, user_id, now) }
  require any it in posters { it.offer.need_id == poster.offer.need_id }
  claim any it in posters { identical(it, poster) }

  if posters.first_where(it => it.offer.need_id == poster.offer.need_id) is some(twin)
      and a.needs.row(poster.offer.need_id) is some(need) {
    one_true_tally(poster.figures.all, twin.figures.all, b, poster.offer.need_id, need, now, none)
    one_true_tally(
      poster.figures.others,
      twin.figures.others,
      b,
      poster.offer.need_id,
      need,
      now,
      a.families.row(user_id),
    )
    prove identical(twin, poster)
  }
}

proof fn one_true_tally(
  x: Tally,
  y: Tally,
  db: State,
  id: Text,
  need: Need,
  now: Moment,
  left_out: Text?,
) {
  require facts.is_true_tally(x, db, id, need, now, left_out),
    facts.is_true_tally(y, db, id, need, now, left_out)
  claim identical(x, y)
}

proof fn same_bag(a: State, b: State, user_id: Text, day_id: Text, day: Day, now: Moment) {
  require differ_only_in_others(a, b, user_id)
  claim identical(
    promises.bag_of(a, user_id, day_id, day, now),
    promises.bag_of(b, user_id, day_id, day, now),
  )

  prove identical(a.needs_of(day_id), b.needs_of(day_id))
  prove every id: Text {
    identical(facts.progress(a, (id, user_id)), facts.progress(b, (id, user_id)))
  }
}
