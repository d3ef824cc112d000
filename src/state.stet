// What the server saves, and the rules that it follows. Rows are held in memory, and each change is
// synced to a log on disk before the reply is sent.
import calls
import json { Json }
import time
import server/members
import server/private_rows { Private, Reader }
import server/saved_state
import server/store
import ../share/progress { Progress }
import ../share/spelling
import ../share/start_time { StartTime }
import ../share/supply { Count, Quantity }
import ./emails/moves
import ./facts
import ./roles { Role }

// A form shows the message that follows each `where`.
pub type UserName = Text
  where not it.is_blank() and it.char_count() <= 100, "Enter a name of up to 100 characters."

pub type FamilyName = Text
  where not it.is_blank() and it.char_count() <= 60, "Enter a family name of up to 60 characters."

pub type Title = Text
  where not it.is_blank() and it.char_count() <= 80, "Enter a title of up to 80 characters."

pub type NeedName = Text
  where not it.is_blank() and it.char_count() <= 60, "Say what's needed, in up to 60 characters."

pub type ThingName = Text
  where not it.is_blank() and it.char_count() <= 60, "Say what it is, in up to 60 characters."

pub type Note = Text where it.char_count() <= 300, "Keep the note to 300 characters."

// A filming day. `starts_at` is its date and start, and `ends_at` is the midnight after it, both by
// the clock of the teacher who last set its date or its start. Packing up brings `ends_at` forward.
pub data Day { title: Title, date: time.Date, start: StartTime, starts_at: Moment, ends_at: Moment }
  where starts_at <= ends_at

pub Day is store.Row {
  version = 2

  // These days start at 3 pm. Their time zone wasn't saved, so that's counted back from midnight.
  fn upgrade(take old: DayV1) -> Day {
    Day {
      title: old.title,
      date: old.date,
      start: time.TimeOfDay { hour: 15, minute: 0, second: 0, ms: 0 },
      starts_at: old.ends_at - 9h,
      ends_at: old.ends_at,
    }
  }
}

data DayV1 { title: Title, date: time.Date, ends_at: Moment }
pub DayV1 is store.Row

// A day's date and start, as a parent is told them.
pub data Timing { date: time.Date, start: time.TimeOfDay }
pub Timing is Json

pub fn Day.timing(self) -> Timing { Timing { date: @date, start: @start } }

pub fn Day.has_started(self, now: Moment) -> Bool { now >= @starts_at }

pub fn Day.is_over(self, now: Moment) -> Bool { now >= @ends_at }

// `in_stock` is how many are at school without having been promised.
pub data Need { day_id: Text, name: NeedName, wanted: Quantity, in_stock: Count, note: Note }

pub data NeedIndexes { day: store.Index<Text> }

pub NeedIndexes is store.Indexes<Text, Need> {
  fn add_keys(edit self, _id: Text, need: Need) { @day.add(need.day_id) }
}

// What a teacher has ticked off from one promise. `is_missed` says that the rest isn't coming.
pub data Arrival { count: Count = 0, is_missed: Bool = false }

// So many of something, in the cupboard or on their way there.
pub data Thing { name: ThingName, count: Count }

// What one packing up did. `put_away` is as it was entered, and `added` has less if a count stopped
// at 999. `midnight` is when the day would otherwise have ended.
pub data Receipt { id: Text, put_away: List<Thing>, added: List<Thing>, midnight: Moment }

// What has become of a day whose shares have left the cupboard.
pub type Stage =
  | started
  | packed_up(put_away: List<Thing>)  // Only earlier releases saved this.
  | packed_up_with(Receipt)

// A need's id, and the id of the parent who promised it.
pub type PromiseKey = (Text, Text)

pub data ReminderIndexes { due: store.Due }

pub ReminderIndexes is store.Indexes<Text, Moment> {
  fn add_keys(edit self, _day_id: Text, time: Moment) { @due.add(time) }
}

pub type State {
  pub names: store.Table<Text, UserName> = store.Table(),                           // by user id
  pub families: store.Table<Text, FamilyName> = store.Table(),                      // by user id
  pub days: store.Table<Text, Day> = store.Table(),                                 // by id
  pub needs: store.Table<Text, Need, store.InMemory, NeedIndexes> = store.Table(),  // by id

  // Parents write the first of these, and teachers the second. Each row's owner is the parent.
  pub promises: store.Table<PromiseKey, Private<Quantity>> = store.Table(),
  pub arrivals: store.Table<PromiseKey, Private<Arrival>> = store.Table(),

  // When to remind the parents, by day id. A row goes once that's done.
  pub reminders: store.Table<Text, Moment, store.InMemory, ReminderIndexes> = store.Table(),

  // When each parent last heard that a day would be, by day id and parent id. Only
  // emails/heard.stet reads and writes this.
  pub heard: store.Table<(Text, Text), Timing> = store.Table(),

  // By the `spelling.key` of each thing's name. A count still has the shares of a day that has
  // started, until `shares.catch_up` gives that day a stage and its needs what they took.
  pub cupboard: store.Table<Text, Thing> = store.Table(),
  pub stages: store.Table<Text, Stage> = store.Table(),    // by day id
  pub taken: store.Table<Text, Quantity> = store.Table(),  // by need id

  // Whether the names that an earlier release saved follow today's `spelling.key`. The first start
  // sees to that, in respelling.stet.
  pub is_respelled: Bool = false,
}

pub State is store.Tables

pub fn State.day(self, id: Str) -> Day {
  @days.get(id) else fail calls.not_found("That filming day has been removed.")
}

pub fn State.need(self, id: Str) -> Need {
  @needs.get(id) else fail calls.not_found("That's no longer needed.")
}

pub fn State.is_packed_up(self, day_id: Str) -> Bool {
  @stages.get(day_id) is some(:packed_up(_) | :packed_up_with(_))
}

// Returns none unless the day is packed up.
pub fn State.receipt(self, day_id: Str) -> Receipt? {
  match try @stages.get(day_id) {
    :started => none
    :packed_up_with(receipt) => receipt
    :packed_up(put_away) => {
      // The day's time zone wasn't saved, so its midnight is counted on from its start.
      day = try @days.get(day_id)
      midnight = day.starts_at + (24h - Duration.from_ms(day.start.ms_since_midnight()))
      Receipt { id: "", put_away, added: put_away, midnight: max(day.ends_at, midnight) }
    }
  }
}

// `name` is a `spelling.key`.
pub fn State.count_of(self, name: Str) -> Count { @cupboard.get(name)?.count else 0 }

// Returns each with its id, the earliest first.
pub fn State.days_in_order(self) -> List<(Text, Day)> {
  claim every (id, day) in result { identical(@days.row(id), some(day)) }
  claim every id: Text {
    @days.row(id) is none or any row in result { row.0 == id }
  }

  claim result.all_distinct(row => row.0)
  claim every i in 1..result.size { result[i - 1].1.date <= result[i].1.date }

  @days.all().to_list().sorted_by(((_, day)) => day.date.day_number())
}

// Returns each with its id, in the order that they were posted.
pub fn State.needs_of(self, day_id: Str) -> List<(Text, Need)> {
  claim every (id, need) in result {
    identical(@needs.row(id), some(need)) and need.day_id == day_id
  }

  claim every id: Text {
    if @needs.row(id)?.day_id == day_id {
      any row in result { row.0 == id }
    }
  }

  claim result.all_distinct(row => row.0)

  @needs.all_with_key(it => it.day, day_id).to_list()
}

pub fn State.promises_of(self, need_id: Str) -> List<PromiseKey> {
  claim identical(result, facts.promises_of(self, need_id))
  claim every key in result { key.0 == need_id and @promises.row(key) is not none }
  claim every key: PromiseKey {
    if key.0 == need_id and @promises.row(key) is not none { result.has(key) }
  }

  claim result.all_distinct(key => key)

  keys = @promises.keys_in(:under(need_id))
  proof same_members_sorted(keys, facts.promises_of(self, need_id), (a, b) => a < b)
  keys
}

const wrong_owner = "a row's owner is the parent in its key"

// Returns how far the reader's own promise has got. It's all zeros if they haven't made one.
pub fn State.progress(self, reader: Reader, need_id: Str) -> Progress {
  key = (need_id, reader.owner)
  var promised: Count = 0, arrival = Arrival {}
  if @promises.get(key) is some(stored) { promised = stored.read(reader) else panic(wrong_owner) }
  if @arrivals.get(key) is some(stored) { arrival = stored.read(reader) else panic(wrong_owner) }
  Progress { promised, arrived: arrival.count, is_missed: arrival.is_missed }
}

// Whether this person's family is spelled as someone else's is, or is like nobody else's.
pub fn State.has_usual_spelling(self, user_id: Str) -> Bool {
  spec rows = @families.contents()
  claim result
    == if @families.row(user_id) is some(own) {
      (any id, other in rows { id != user_id and other == own })
        or every id, other in rows { id == user_id or spelling.key(other) != spelling.key(own) }
    }

  name = @families.get(user_id) else return true
  key = spelling.key(name)
  everyone = @families.all().to_list()
  prove every id, other in rows {
    any row in everyone { row.0 == id and row.1 == other }
  }

  everyone.any(((id, other)) => id != user_id and other == name)
    or everyone.all(((id, other)) => id == user_id or spelling.key(other) != key)
}

// Whether a day that was packed up still ends when it did, or at its midnight if that's been
// undone.
fn keeps_its_end(before: State, after: State, day_id: Str) -> Bool {
  (some(receipt), some(day)) = (before.receipt(day_id), after.days.get(day_id)) else return true
  day.ends_at
    == if after.is_packed_up(day_id) { before.days.get(day_id)?.ends_at } else { receipt.midnight }
}

fn is_told(db: State, tx: saved_state.Tx, day_id: Str, parent_id: Str) -> Bool {
  moves.missed(db, tx, day_id, private_rows.read_as(parent_id)) is none
}

fn is_promiser_told(db: State, tx: saved_state.Tx, key: PromiseKey) -> Bool {
  need = db.needs.get(key.0) else return true
  is_told(db, tx, need.day_id, key.1)
}

pub const database = saved_state.Database<State>.new()

// Users sign in with an email address that they've shown is theirs. Their session is in a cookie.
pub const store_options: saved_state.Options = saved_state.Options {
  members: members.Options {
    token_transport: :cookie,
    names: :confirmed_emails,
    top_role: Role.teacher.rank(),  // A teacher who leaves can be removed by another.
  },
}

pub State is saved_state.Stored {
  keeps_members = true
  keeps_jobs = true
  staff_role = Role.teacher.rank()

  // This runs after every change, whichever mutation, job or sign-up made it. If a rule is broken,
  // nothing is saved. `stet prove` shows that no change breaks one that has a `proved require`.
  fn rules(before: State, after: State, edit tx: saved_state.Tx) {
    State {
      names,
      families,
      days,
      needs,
      promises,
      arrivals,
      reminders: _,
      heard: _,
      cupboard,
      stages,
      taken,
      is_respelled,
    } = after

    is_teacher = tx.role >= Role.teacher.rank()

    // The server does this by itself, as it first starts.
    is_respelling = is_respelled and not before.is_respelled and tx.user_id == ""
    kept_respelled = tx.keeps_rule(
      "saved names are respelled once, and by no user",
      is_respelling or is_respelled == before.is_respelled,
    )
    proved require kept_respelled

    only_own_name = names.all_changes(before.names, (user_id, _, _) => user_id == tx.user_id)
    kept_names =
      tx.keeps_rule("only a teacher can set someone else's name", only_own_name or is_teacher)
    proved require kept_names

    same_families = families.all_changes(
      before.families,
      (_, was, name) => is_respelling and was.map(spelling.key) == name.map(spelling.key),
    )
    kept_families =
      tx.keeps_rule("only a teacher says who is in which family", is_teacher or same_families)
    proved require kept_families

    // If "okafor" and "Okafor" were two families, they could seem to back each other up.
    spelled_alike =
      families.all_changes(before.families, (user_id, _, _) => after.has_usual_spelling(user_id))

    kept_spelled_alike =
      tx.keeps_rule("a family's name isn't given a second spelling", spelled_alike)
    proved require kept_spelled_alike

    same_plans = days.all_changes(before.days, (_, _, _) => false)
      and needs.all_changes(before.needs, (_, _, _) => false)
    kept_plans = tx.keeps_rule("only a teacher can plan a filming day", is_teacher or same_plans)
    proved require kept_plans

    only_own_promises = promises.all_changes(
      before.promises,
      ((need_id, parent_id), _, promise) => {
        if promise is none and not needs.has(need_id) { return true }
        parent_id == tx.user_id
          and families.has(parent_id)
          and (promise?.owner else parent_id) == parent_id
      },
    )
    kept_own_promises =
      tx.keeps_rule("a parent can change only their own promises", only_own_promises)
    proved require kept_own_promises

    in_time = promises.all_changes(before.promises, ((need_id, _), _, _) => {
      need = needs.get(need_id) else return true
      days.get(need.day_id) is some(day) and tx.now < day.starts_at
    })

    kept_in_time = tx.keeps_rule("a promise can't change once filming has started", in_time)
    proved require kept_in_time

    same_things = needs.all_changes(before.needs, (id, old_need, new_need) => {
      (some(was), some(need)) = (old_need, new_need) else return true
      need.day_id == was.day_id and (need.name == was.name or before.promises.count_under(id) == 0)
    })

    kept_same_things = tx.keeps_rule("a promise stays a promise of the same thing", same_things)
    proved require kept_same_things

    same_arrivals = arrivals.all_changes(before.arrivals, (_, _, _) => false)
    kept_arrivals =
      tx.keeps_rule("only a teacher says what has arrived", is_teacher or same_arrivals)
    proved require kept_arrivals

    ticks_stand = promises.all_changes(before.promises, ((need_id, parent_id), _, _) => {
      if not arrivals.has((need_id, parent_id)) { return true }
      progress = after.progress(private_rows.read_as(parent_id), need_id)
      not progress.is_missed and progress.promised >= progress.arrived
    })

    kept_ticks = tx.keeps_rule("a parent can't undo what a teacher has ticked off", ticks_stand)
    proved require kept_ticks

    // These are the ways in which the board can come to count on someone again.
    are_told = families.all_changes(before.families, (parent_id, _, _) => {
      days.all().keys().all(day_id => is_told(after, tx, day_id, parent_id))
    })
      and arrivals.all_changes(before.arrivals, (key, _, _) => is_promiser_told(after, tx, key))
      and promises.all_changes(before.promises, (key, _, _) => is_promiser_told(after, tx, key))
    tx.guard_rule("whoever is counted on again is told that their day has moved", are_told)

    same_cupboard = cupboard.all_changes(before.cupboard, (_, _, _) => false)
      and stages.all_changes(before.stages, (_, _, _) => false)
      and taken.all_changes(before.taken, (_, _, _) => false)
    kept_cupboard = tx.keeps_rule(
      "only a teacher changes the cupboard",
      is_teacher or same_cupboard or is_respelling,
    )
    proved require kept_cupboard

    // Otherwise a change after a day's start could alter what that day took.
    is_caught_up = (same_plans and same_arrivals and same_cupboard)
      or days.all().to_list().all(((id, day)) => stages.has(id) or not day.has_started(tx.now))
    tx.guard_rule("a day that has started takes its shares before they can change", is_caught_up)

    takings_stay = taken.all_changes(before.taken, (id, _, _) => {
      need = needs.get(id) else return true
      before.stages.has(need.day_id) != stages.has(need.day_id)
    })
      and needs.all_changes(
        before.needs,
        (id, was, need) => was?.name == need?.name or not taken.has(id),
      )
      and stages.all_changes(before.stages, (id, _, stage) => {
        day = days.get(id) else return true
        (stage is not none) == day.has_started(tx.now)
      })

    tx.guard_rule(
      "what a need took stays with it, unless its day moves to a start that's to come",
      takings_stay,
    )

    stays_packed = stages.all_changes(
      before.stages,
      (id, _, _) => not before.is_packed_up(id) or not after.is_packed_up(id),
    )
      and days.all_changes(before.days, (id, old_day, new_day) => {
        (some(was), some(day)) = (old_day, new_day) else return true
        not before.is_packed_up(id) or day == Day { ..was, title: day.title, ends_at: day.ends_at }
      })
      and days.all_changes(before.days, (id, _, _) => keeps_its_end(before, after, id))
      and stages.all_changes(before.stages, (id, _, _) => keeps_its_end(before, after, id))

    tx.guard_rule(
      "a packed-up day isn't moved or packed up again, until that's undone",
      stays_packed,
    )
  }

  // These are also tested on the rows that a release starts with.
  fn invariants(before: State, after: State, edit checks: saved_state.Checks) {
    State { days, needs, promises, arrivals, cupboard, stages, taken, .. } = after

    needs_have_days = needs.all_new_values(before.needs, need => need.day_id, id => days.has(id))
      and days.all_changes(
        before.days,
        (id, _, day) => day is not none or needs.count_by(it => it.day, id) == 0,
      )
    kept_needs_have_days = checks.keeps_rule("every need is for a filming day", needs_have_days)
    proved require kept_needs_have_days

    promises_have_needs = promises.all_changes(
      before.promises,
      ((id, _), _, promise) => promise is none or needs.has(id),
    )
      and needs.all_changes(
        before.needs,
        (id, _, need) => need is not none or promises.count_under(id) == 0,
      )
    kept_promises_have_needs = checks.keeps_rule("every promise is of a need", promises_have_needs)
    proved require kept_promises_have_needs

    arrivals_have_promises = arrivals.all_changes(before.arrivals, (key, _, arrival) => {
      arrival is none or (promises.has(key) and arrival?.owner == key.1)
    })
      and promises.all_changes(
        before.promises,
        (key, _, promise) => promise is not none or not arrivals.has(key),
      )
    checks.guard_rule("every arrival is of its owner's promise", arrivals_have_promises)

    listed_once = not after.is_respelled
      or cupboard.all_changes(
        before.cupboard,
        (id, _, thing) => thing is none or thing.map(it => spelling.key(it.name)) == id,
      )
    checks.guard_rule("a thing is kept under its name, so none is listed twice", listed_once)

    takings_have_owners = taken.all_changes(
      before.taken,
      (id, _, count) => count is none or needs.has(id),
    )
      and needs.all_changes(before.needs, (id, _, need) => need is not none or not taken.has(id))
      and stages.all_changes(before.stages, (id, _, stage) => stage is none or days.has(id))
      and days.all_changes(before.days, (id, _, day) => day is not none or not stages.has(id))
    checks.guard_rule(
      "what was taken goes with its need, and a stage with its day",
      takings_have_owners,
    )
  }
}
