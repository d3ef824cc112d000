// The helpers that scenes share. A scene goes inside `play`, from main.tests, and starts on Monday
// 2027-03-01, just after 09:00 UTC.
//
// `Server.FILE.NAME(…)` makes the call that the page would. A client's `send` sends it and returns
// the result, or fails as it would on the page. `post_call` returns the whole reply.
import calls { Edit, Seen }
import test_tabs { BrowserTab }
import time
import server/scenarios {
  Checkpoint, Reply, TestClient, anonymous, as_user, becomes_true, checkpoint, last_as_reply, wait,
}
import ../share/joining { anyone_may_join }
import ../share/spelling
import ../share/supply { Count, Quantity, Tally }
import ./account
import ./arrivals { Line }
import ./board { Poster }
import ./cupboard { Shelf, ThingName }
import ./days { DayDetails, Title }
import ./families { FamilyName, Placement }
import ./needs { NeedDetails, NeedName, PostedNeed }
import ./packing { Answer, Sheet, Undo }
import ./people { Person }
import ./promises
import ./reset
import ./roles { Role }

// ## Two clubs to start from

// Start from this one. Friday, March 5 needs 6 Clay. Ann and Bo are in different families.
pub data Club { teacher: TestClient, ann: TestClient, bo: TestClient, friday: Text, clay: Text }

pub fn club() -> Club {
  teacher = signed_in("teacher")
  (ann, bo) = (parent(teacher, "ann", "Okafor"), parent(teacher, "bo", "Berg"))
  friday = post_day(teacher, "2027-03-05")
  Club { clay: post_need(teacher, friday, "Clay", 6), teacher, ann, bo, friday }
}

// For a test that needs two days. March 5 and March 12 each need 12 Clay, and Ann, Bo and Cy are in
// three families.
pub data Term {
  teacher: TestClient,
  ann: TestClient,
  bo: TestClient,
  cy: TestClient,
  first: Text,
  second: Text,
  first_clay: Text,
  second_clay: Text,
}

pub fn term() -> Term {
  teacher = signed_in("teacher")
  (first, second) = (post_day(teacher, "2027-03-05"), post_day(teacher, "2027-03-12", "Space cows"))
  Term {
    ann: parent(teacher, "ann", "Okafor"),
    bo: parent(teacher, "bo", "Berg"),
    cy: parent(teacher, "cy", "Chen"),
    first_clay: post_need(teacher, first, "Clay", 12),
    second_clay: post_need(teacher, second, "Clay", 12),
    teacher,
    first,
    second,
  }
}

// ## Time

// Waits until that time in UTC, given as "2027-03-05T15:00:00". Fewer `jumps` are quicker.
pub fn wait_until(moment: Str, jumps: Int = 100) {
  then = time.parse("{moment}Z") else panic("that isn't a time")
  wait(Duration.from_ms(then.ms() - checkpoint().at), jumps: jumps)
}

// ## People and families

// The settings in `play` add a teacher, who is `signed_in("teacher")`.
pub fn signed_in(name: Str) -> TestClient {
  signing_in = Server.account.sign_in("{name}@example.com", "a-password")
  as_user(name).with_login(anonymous().post_call(signing_in))
}

pub fn joined(name: Str) -> TestClient {
  if not anyone_may_join { return invited(name).0 }
  since = checkpoint()
  _ = post_join(name, none)
  as_user(name).with_login(post_join(name, mailed_code(name, since)))
}

pub fn post_join(name: Str, code: Text?) -> Reply {
  anonymous().post_call(Server.account.join(name, "{name}@example.com", "a-password", code))
}

// Returns the code in the newest mail to them, which starts with that or with a link that ends in
// it.
pub fn mailed_code(name: Str, since: Checkpoint) -> Text {
  to_them: Text = "MAIL {name.lower_ascii()}@example.com"
  expect becomes_true(20s, () => not since.outgoing_calls(to_them).is_empty())
  line = copy last_as_reply(since.outgoing_calls(to_them)).body.lines()[0]
  Text(line.cut('#').1 else line)
}

pub fn sign_in_by_form(tab: BrowserTab, name: Str, password: Str) {
  tab.type("Email", "{name}@example.com")
  tab.type("Password", password)
  tab.click("Sign in")
}

// Returns someone whom the teacher has invited, and their account's id.
pub fn invited(name: Str, role: Role = :parent) -> (TestClient, Text) {
  (teacher, since) = (signed_in("teacher"), checkpoint())
  teacher.send(Server.people.invite(name, "{name}@example.com", none, role))
  anonymous().send(Server.reset.set_password(mailed_code(name, since), "a-password"))
  (signed_in(name), id_of(teacher, name))
}

pub fn id_of(teacher: TestClient, name: Str) -> Text { person_named(teacher, name).id }

pub fn person_named(teacher: TestClient, name: Str) -> Person {
  everyone = teacher.send(Server.people.list())
  everyone.first_where(it => it.email == "{name}@example.com") else panic("not listed")
}

// Has someone join, and puts them in a family.
pub fn parent(teacher: TestClient, name: Str, family: FamilyName) -> TestClient {
  newcomer = joined(name)
  move_to(teacher, name, family)
  newcomer
}

pub fn move_to(teacher: TestClient, name: Str, family: FamilyName?) {
  person = person_named(teacher, name)
  seen = Seen.of(Placement { person_id: person.id, family: person.family })
  teacher.send(Server.families.move(seen, family))
}

// ## Days and needs

pub fn day_details(date: Str, title: Title = "The moon landing", at: Str = "15:00") -> DayDetails {
  DayDetails {
    title,
    date: time.Date.parse(date) else panic("that isn't a date"),
    start: time.TimeOfDay.parse(at) else panic("that isn't a time"),
  }
}

// Returns the day's id.
pub fn post_day(
  teacher: TestClient,
  date: Str,
  title: Title = "The moon landing",
  at: Str = "15:00",
  same_as: Text? = none,
) -> Text {
  teacher.send(Server.days.add("UTC", day_details(date, title, at), same_as))
}

pub fn change_day(teacher: TestClient, id: Str, details: DayDetails, time_zone: Str = "UTC") {
  saved = teacher.send(Server.days.one(id)).details
  _ = teacher.send(Server.days.change(id, time_zone, Edit.of(saved, details)))
}

pub fn remove_day(teacher: TestClient, id: Str) {
  teacher.send(Server.days.remove(Seen.of(teacher.send(Server.days.one(id)))))
}

// Returns the need's id.
pub fn post_need(
  teacher: TestClient,
  day_id: Str,
  name: NeedName,
  wanted: Quantity,
  in_stock: Count = 0,
) -> Text {
  teacher.send(Server.needs.add(day_id, NeedDetails { name, wanted, in_stock }))
  (teacher.send(Server.needs.of_day(day_id)).last() else panic("it was just added")).id
}

pub fn first_need(teacher: TestClient, day_id: Str) -> PostedNeed {
  teacher.send(Server.needs.of_day(day_id))[0]
}

pub fn edit_first_need(teacher: TestClient, day_id: Str, details: NeedDetails) {
  seen = first_need(teacher, day_id)
  _ = teacher.send(Server.needs.change(seen.id, Edit.of(seen.details, details)))
}

pub fn remove_first_need(teacher: TestClient, day_id: Str) {
  teacher.send(Server.needs.remove(Seen.of(first_need(teacher, day_id))))
}

// Returns the first request in the message for parents, or none if there's no message.
pub fn request_for(teacher: TestClient, day_id: Str) -> Text? {
  tab = teacher.open_tab("/days/{day_id}")
  if tab.is_visible("Copy a message for parents") { tab.click("Copy a message for parents") }
  message = tab.copied()
  tab.close()
  Text((try message).lines()[1])
}

// ## Promises and arrivals

pub fn poster_of(person: TestClient, need_id: Str) -> Poster {
  person.send(Server.board.wanted()).posters.first_where(it => it.offer.need_id == need_id)
    else panic("that isn't on the board")
}

pub fn tally_of(person: TestClient, need_id: Str) -> Tally {
  poster_of(person, need_id).figures.all
}

pub fn promise(person: TestClient, need_id: Str, quantity: Count) {
  person.send(Server.promises.set(Seen.of(poster_of(person, need_id).offer), quantity))
}

// Returns the first of this parent's promises for the day.
pub fn line_of(teacher: TestClient, day_id: Str, name: Str) -> Line {
  teacher.send(Server.arrivals.of_day(day_id)).first_where(line => line.parent == name)
    else panic("they haven't promised anything")
}

pub fn tick(teacher: TestClient, day_id: Str, name: Str, count: Count, is_missed: Bool = false) {
  seen = Seen.of(line_of(teacher, day_id, name).ticket)
  teacher.send(Server.arrivals.tick_off(seen, count, is_missed))
}

// ## The cupboard

pub fn stock(teacher: TestClient, name: ThingName, count: Count) {
  teacher.send(Server.cupboard.add(name, count))
}

pub fn shelf_of(teacher: TestClient, name: Str) -> Shelf {
  teacher.send(Server.cupboard.shelves()).first_where(it => it.id == spelling.key(name))
    else panic("that isn't in the cupboard")
}

pub fn recount_as(teacher: TestClient, name: Str, count: Count) {
  seen = shelf_of(teacher, name)
  _ = teacher.send(Server.cupboard.recount(seen.id, Edit.of(seen.count, count)))
}

pub fn remove_thing(teacher: TestClient, name: Str) {
  teacher.send(Server.cupboard.remove(Seen.of(shelf_of(teacher, name))))
}

// Gives text such as "Clay 6, Wire 0".
pub fn counts(teacher: TestClient) -> Text {
  teacher.send(Server.cupboard.shelves()).map(it => "{it.name} {it.count}").join(", ")
}

// The share of each day's first need.
pub fn shares_for(teacher: TestClient, day_ids: [Text]) -> List<Int> {
  day_ids.map(id => Int(first_need(teacher, id).tally.from_cupboard))
}

// ## Packing up

pub fn sheet_of(teacher: TestClient, day_id: Str) -> Sheet {
  :open(sheet) = teacher.send(Server.packing.of_day(day_id)) else panic("it can't be packed up")
  sheet
}

pub fn answers(left: [Count]) -> List<Answer> { left.map(count => Answer { count }) }

pub fn save_sheet(teacher: TestClient, sheet: Sheet, left: [Count]) {
  teacher.send(Server.packing.pack_up(Seen.of(sheet), answers(left)))
}

pub fn pack(teacher: TestClient, day_id: Str, left: [Count]) {
  save_sheet(teacher, sheet_of(teacher, day_id), left)
}

pub fn undo_of(teacher: TestClient, day_id: Str) -> Undo {
  :done(_, offered) = teacher.send(Server.packing.of_day(day_id)) else panic("it isn't packed up")
  offered
}

pub fn send_undo(teacher: TestClient, seen: Undo) {
  teacher.send(Server.packing.undo(Seen.of(seen)))
}

pub fn unpack(teacher: TestClient, day_id: Str) { send_undo(teacher, undo_of(teacher, day_id)) }

// ## Email

pub fn mail_count(since: Checkpoint, name: Str) -> Int {
  since.outgoing_calls("MAIL {name}@example.com").size
}

pub fn last_mail(since: Checkpoint, name: Str) -> Text {
  last_as_reply(since.outgoing_calls("MAIL {name}@example.com")).body
}

// What each email to this parent asks them to bring, the earliest first.
pub fn lists_sent(since: Checkpoint, name: Str) -> List<Text> {
  since.outgoing_calls("MAIL {name}@example.com")
    .map(call => call.body.lines().filter(line => line.starts_with("- ")).join("\n"))
}
