// What the server saves. Rows are held in memory, and each change is checked by rules.stet, and
// synced to a log on disk before the reply is sent.
import calls
import json { Json }
import time
import server/members
import server/private_rows { Private, Reader }
import server/saved_state { Tx }
import server/store
import ../share/progress { Progress }
import ../share/spelling
import ../share/start_time { StartTime }
import ../share/supply { Count, Quantity }
import ./emails/moves
import ./facts
import ./roles { Role }

part older_data, rules

// A form shows the message that follows each `where`.
pub type UserName = Text
  where not it.is_blank() and it.char_count() <= 100, "Enter a name of up to 100 characters."

pub type FamilyName = Text
  where not it.is_blank() and it.char_count() <= 60, "Enter a family name of up to 60 characters."

pub type Title = Text
  where not it.is_blank() and it.char_count() <= 80, "Enter a title of up to 80 characters."

pub type NeedName = Text
  where not it.is_blank() and it.char_count() <= 60, "Say what's needed, in up to 60 characters."

pub type ThingName = Text
  where not it.is_blank() and it.char_count() <= 60, "Say what it is, in up to 60 characters."

pub type Note = Text where it.char_count() <= 300, "Keep the note to 300 characters."

// A filming day. `starts_at` is its date and start, and `ends_at` is the midnight after it, both by
// the clock of the teacher who last set its date or its start. Packing up brings `ends_at` forward.
pub data Day { title: Title, date: time.Date, start: StartTime, starts_at: Moment, ends_at: Moment }
  where starts_at <= ends_at

// A day's date and start, as a parent is told them.
pub data Timing { date: time.Date, start: time.TimeOfDay }
pub Timing is Json

pub fn Day.timing(self) -> Timing { Timing { date: @date, start: @start } }

pub fn Day.has_started(self, now: Moment) -> Bool { now >= @starts_at }

pub fn Day.is_over(self, now: Moment) -> Bool { now >= @ends_at }

// `in_stock` is how many are at school without having been promised.
pub data Need { day_id: Text, name: NeedName, wanted: Quantity, in_stock: Count, note: Note }

pub data NeedIndexes { day: store.Index<Text> }

pub NeedIndexes is store.Indexes<Text, Need> {
  fn add_keys(edit self, _id: Text, need: Need) { @day.add(need.day_id) }
}

// What a teacher has ticked off from one promise. `is_missed` says that the rest isn't coming.
pub data Arrival { count: Count = 0, is_missed: Bool = false }

// So many of something, in the cupboard or on their way there. A teacher's page is sent all of it.
pub data Thing { name: ThingName, count: Count }
pub Thing is Json

// A count stops at 999, and any more aren't counted.
pub fn Thing.plus(self, more: Size) -> Thing {
  Thing { name: @name, count: min(999, @count + more) }
}

// What one packing up did. `put_away` is as it was entered, and `added` has less if a count stopped
// at 999. `midnight` is when the day would otherwise have ended.
pub data Receipt { id: Text, put_away: List<Thing>, added: List<Thing>, midnight: Moment }

// What has become of a day whose shares have left the cupboard.
pub type Stage =
  | started
  | packed(Receipt)
  | packed_before_receipts(put_away: List<Thing>)  // This is no longer saved (older_data.stet).

// A need's id, and the id of the parent who promised it.
pub type PromiseKey = (Text, Text)

pub data ReminderIndexes { due: store.Due }

pub ReminderIndexes is store.Indexes<Text, Moment> {
  fn add_keys(edit self, _day_id: Text, time: Moment) { @due.add(time) }
}

pub type State {
  pub names: store.Table<Text, UserName> = store.Table(),                           // by user id
  pub families: store.Table<Text, FamilyName> = store.Table(),                      // by user id
  pub days: store.Table<Text, Day> = store.Table(),                                 // by id
  pub needs: store.Table<Text, Need, store.InMemory, NeedIndexes> = store.Table(),  // by id

  // Parents write the first of these, and teachers the second. Each row's owner is the parent.
  pub promises: store.Table<PromiseKey, Private<Quantity>> = store.Table(),
  pub arrivals: store.Table<PromiseKey, Private<Arrival>> = store.Table(),

  // When to remind the parents, by day id. A row goes once that's done.
  pub reminders: store.Table<Text, Moment, store.InMemory, ReminderIndexes> = store.Table(),

  // When each parent last heard that a day would be, by day id and parent id. Only
  // emails/heard.stet reads and writes this.
  pub heard: store.Table<(Text, Text), Timing> = store.Table(),

  // By the `spelling.key` of each thing's name. A count still has the shares of a day that has
  // started, until `shares.catch_up` gives that day a stage and its needs what they took.
  pub cupboard: store.Table<Text, Thing> = store.Table(),
  pub stages: store.Table<Text, Stage> = store.Table(),    // by day id
  pub taken: store.Table<Text, Quantity> = store.Table(),  // by need id

  // Whether the names that an earlier release saved follow today's `spelling.key`. The first start
  // sees to that, in respelling.stet.
  pub is_respelled: Bool = false,
}

pub State is store.Tables

pub fn State.day(self, id: Str) -> Day {
  @days.get(id) else fail calls.not_found("That filming day has been removed.")
}

pub fn State.need(self, id: Str) -> Need {
  @needs.get(id) else fail calls.not_found("That's no longer needed.")
}

// Whether a day's shares have left the cupboard. One that has started may not have taken them yet,
// until `shares.catch_up` is called.
pub fn State.has_taken_shares(self, day_id: Str) -> Bool { @stages.has(day_id) }

pub fn State.is_packed_up(self, day_id: Str) -> Bool {
  @stages.get(day_id) is some(:packed(_) | :packed_before_receipts(_))
}

// Returns none unless the day is packed up.
pub fn State.receipt(self, day_id: Str) -> Receipt? {
  match try @stages.get(day_id) {
    :started => none
    :packed(receipt) => receipt
    :packed_before_receipts(put_away) => estimated_receipt(try @days.get(day_id), put_away)
  }
}

// `name` is a `spelling.key`.
pub fn State.count_of(self, name: Str) -> Count { @cupboard.get(name)?.count else 0 }

// Returns each with its id, the earliest first.
pub fn State.days_in_order(self) -> List<(Text, Day)> {
  claim every (id, day) in result { identical(@days.row(id), some(day)) }
  claim every id: Text {
    @days.row(id) is none or any row in result { row.0 == id }
  }

  claim result.all_distinct(row => row.0)
  claim every i in 1..result.size { result[i - 1].1.date <= result[i].1.date }

  @days.all().to_list().sorted_by(((_, day)) => day.date.day_number())
}

// Returns each with its id, in the order that they were posted.
pub fn State.needs_of(self, day_id: Str) -> List<(Text, Need)> {
  claim every (id, need) in result {
    identical(@needs.row(id), some(need)) and need.day_id == day_id
  }

  claim every id: Text {
    if @needs.row(id)?.day_id == day_id {
      any row in result { row.0 == id }
    }
  }

  claim result.all_distinct(row => row.0)

  @needs.all_with_key(it => it.day, day_id).to_list()
}

pub fn State.promises_of(self, need_id: Str) -> List<PromiseKey> {
  claim identical(result, facts.promises_of(self, need_id))
  claim every key in result { key.0 == need_id and @promises.row(key) is not none }
  claim every key: PromiseKey {
    if key.0 == need_id and @promises.row(key) is not none { result.has(key) }
  }

  claim result.all_distinct(key => key)

  keys = @promises.keys_in(:under(need_id))
  proof same_members_sorted(keys, facts.promises_of(self, need_id), (a, b) => a < b)
  keys
}

const wrong_owner = "a row's owner is the parent in its key"

// Returns how far the reader's own promise has got. It's all zeros if they haven't made one.
pub fn State.progress(self, reader: Reader, need_id: Str) -> Progress {
  key = (need_id, reader.owner)
  var promised: Count = 0, arrival = Arrival {}
  if @promises.get(key) is some(stored) { promised = stored.read(reader) else panic(wrong_owner) }
  if @arrivals.get(key) is some(stored) { arrival = stored.read(reader) else panic(wrong_owner) }
  Progress { promised, arrived: arrival.count, is_missed: arrival.is_missed }
}

// Whether this person's family is spelled as someone else's is, or is like nobody else's.
pub fn State.has_usual_spelling(self, user_id: Str) -> Bool {
  spec rows = @families.contents()
  claim result
    == if @families.row(user_id) is some(own) {
      (any id, other in rows { id != user_id and other == own })
        or every id, other in rows { id == user_id or spelling.key(other) != spelling.key(own) }
    }

  name = @families.get(user_id) else return true
  key = spelling.key(name)
  everyone = @families.all().to_list()
  prove every id, other in rows {
    any row in everyone { row.0 == id and row.1 == other }
  }

  everyone.any(((id, other)) => id != user_id and other == name)
    or everyone.all(((id, other)) => id == user_id or spelling.key(other) != key)
}

pub const database = saved_state.Database<State>.new()

// Users sign in with an email address that they've shown is theirs. Their session is in a cookie.
pub const store_options: saved_state.Options = saved_state.Options {
  members: members.Options {
    token_transport: :cookie,
    names: :confirmed_emails,
    top_role: Role.teacher.rank(),  // A teacher who leaves can be removed by another.
  },
}
