import calls { Edit, Seen }
import tasks
import test_tabs { css }
import server/scenarios { TestClient, checkpoint, kill, last_as_reply, set_peer, start, wait }
import ../account
import ../arrivals { Line }
import ../days
import ../families { Placement }
import ../main { play }
import ../needs
import ../people
import ../scenes {
  Club, Term, change_day, club, day_details, id_of, last_mail, lists_sent, mail_count, move_to,
  parent, post_day, post_need, poster_of, promise, remove_day, tally_of, term, tick, wait_until,
}

with scenarios

test "the afternoon before, a parent is sent one list of just what they've yet to bring" {
  play(() => {
    Club { teacher, ann, bo, friday, clay } = club()
    promise(ann, clay, 5)
    promise(ann, post_need(teacher, friday, "Wire", 2), 1)
    promise(bo, post_need(teacher, friday, "Tape", 2), 2)
    tick(teacher, friday, "ann", 2)

    since = checkpoint()
    wait_until("2027-03-04T15:00:00")
    expect mail_count(since, "ann") == 0
    kill()
    wait_until("2027-03-04T17:00:00")
    start([])
    wait_until("2027-03-07T17:00:00")
    expect mail_count(since, "ann") == 1 and mail_count(since, "bo") == 1
    expect last_mail(since, "ann").lines()[0].contains("on Friday, March 5 at 3:00 PM.")
    expect lists_sent(since, "ann") == ["- Clay × 3\n- Wire × 1"]
  })
}

test "a reminder has nothing of what the rest of the family promised, or failed to bring" {
  play(() => {
    Club { teacher, ann, friday, clay, .. } = club()
    al = parent(teacher, "al", "Okafor")
    promise(ann, clay, 5)
    promise(ann, post_need(teacher, friday, "Wire", 2), 1)
    promise(al, clay, 2)
    tick(teacher, friday, "ann", 1, is_missed: true)
    since = checkpoint()
    wait_until("2027-03-04T17:00:00")
    expect lists_sent(since, "al") == ["- Clay × 2"] and lists_sent(since, "ann") == ["- Wire × 1"]
  })
}

test "nobody is reminded who has brought everything, been let off or left" {
  play(() => {
    Club { teacher, ann, bo, friday, clay } = club()
    for person in [ann, bo, parent(teacher, "cy", "Cruz")] { promise(person, clay, 2) }
    tick(teacher, friday, "ann", 2)
    tick(teacher, friday, "bo", 0, is_missed: true)
    move_to(teacher, "cy", none)
    since = checkpoint()
    wait_until("2027-03-04T17:00:00")
    expect mail_count(since, "ann") + mail_count(since, "bo") + mail_count(since, "cy") == 0
  })
}

test "the reminder moves with its day" {
  play(() => {
    Club { teacher, ann, friday, clay, .. } = club()
    promise(ann, clay, 5)
    change_day(teacher, friday, day_details("2027-03-06"))
    wait(5s)  // for the email about the move
    since = checkpoint()
    wait_until("2027-03-05T15:00:00")
    expect mail_count(since, "ann") == 0
    wait_until("2027-03-05T17:00:00")
    expect mail_count(since, "ann") == 1
  })
}

test "a new start leaves the reminder where it was, even from another time zone" {
  play(() => {
    Club { teacher, ann, friday, clay, .. } = club()
    promise(ann, clay, 5)
    change_day(teacher, friday, day_details("2027-03-05", at: "00:05"), each("UTC", "Asia/Tokyo"))
    wait(1h)
    since = checkpoint()
    wait_until("2027-03-04T14:55:00")
    expect mail_count(since, "ann") == 0
    wait_until("2027-03-04T16:05:00")
    expect mail_count(since, "ann") == 1
    expect last_mail(since, "ann").contains("March 5 at 12:05 AM")
  })
}

test "there's no reminder for a day that's moved closer than the afternoon before" {
  play(() => {
    Club { teacher, ann, friday, clay, .. } = club()
    promise(ann, clay, 5)
    wait_until("2027-03-04T15:00:00")
    since = checkpoint()
    change_day(teacher, friday, day_details("2027-03-04"))
    wait_until("2027-03-04T17:00:00")
    expect mail_count(since, "ann") == 1 and last_mail(since, "ann").starts_with("We've moved")
  })
}

test "two days on one date each have their own reminder, and their own call-off" {
  play(() => {
    Club { teacher, ann, friday, clay, .. } = club()
    cows = post_day(teacher, "2027-03-05", "Space cows", at: "17:00")
    promise(ann, clay, 4)
    promise(ann, post_need(teacher, cows, "Wire", 2), 2)
    wait_until("2027-03-02T09:00:00")
    is_called_off = each(false, true)
    if is_called_off {
      before_removal = checkpoint()
      remove_day(teacher, friday)
      wait(5s)
      expect lists_sent(before_removal, "ann") == ["- Clay × 4"]
      expect last_mail(before_removal, "ann").starts_with("We've called off")
    }

    since = checkpoint()
    wait_until("2027-03-05T00:00:00")
    if is_called_off {
      expect lists_sent(since, "ann") == ["- Wire × 2"]
      expect last_mail(since, "ann").starts_with(`We're filming "Space cows"`)
    } else {
      expect lists_sent(since, "ann").sorted() == ["- Clay × 4", "- Wire × 2"]
    }
  })
}

// ## When a day moves

test "moving a day tells each parent with something left to bring, and renaming it doesn't" {
  play(() => {
    Club { teacher, ann, bo, friday, clay } = club()
    (al, cy) = (parent(teacher, "al", "Okafor"), parent(teacher, "cy", "Chen"))
    for (person, quantity) in [(ann, 6), (al, 1), (bo, 6), (cy, 3)] {
      promise(person, clay, quantity)
    }

    tick(teacher, friday, "ann", 2)
    tick(teacher, friday, "bo", 6)
    tick(teacher, friday, "cy", 0, is_missed: true)
    wait_until("2027-03-03T19:00:00")

    since = checkpoint()
    change_day(teacher, friday, day_details("2027-03-04"))
    wait(5s)
    expect lists_sent(since, "ann") == ["- Clay × 4"] and lists_sent(since, "al") == ["- Clay × 1"]
    expect last_mail(since, "ann")
      .contains("from Friday, March 5 at 3:00 PM to Thursday, March 4 at 3:00 PM.")
    expect last_mail(since, "ann").contains("https://app.example/promises")
    expect tally_of(bo, clay).status() is :safe

    change_day(teacher, friday, day_details("2027-03-04", "Space cows"), "Asia/Tokyo")
    wait_until("2027-03-06T19:00:00")
    expect since.outgoing_calls("MAIL").size == 2
  })
}

test "a past day that's moved is told of at once, and has its reminder too" {
  play(() => {
    Club { teacher, ann, friday, clay, .. } = club()
    promise(ann, clay, 6)
    wait_until("2027-03-06T09:00:00")
    expect teacher.send(Server.arrivals.not_brought()).size == 1

    since = checkpoint()
    change_day(teacher, friday, day_details("2027-03-12"))
    wait(5s)
    expect lists_sent(since, "ann") == ["- Clay × 6"]
    wait_until("2027-03-11T15:55:00")
    expect mail_count(since, "ann") == 1
    wait_until("2027-03-11T16:05:00")
    expect lists_sent(since, "ann") == ["- Clay × 6", "- Clay × 6"]
    expect last_mail(since, "ann")
      .starts_with("We're filming \"The moon landing\" on Friday, March 12 at 3:00 PM.")

    wait_until("2027-03-12T23:55:00")
    expect teacher.send(Server.arrivals.not_brought()).is_empty()
    wait_until("2027-03-13T00:05:00")
    expect teacher.send(Server.arrivals.not_brought()).size == 1
  })
}

test "news of a move outlasts a restart and a long outage, and never gives a date that's out of date" {
  play(() => {
    Club { teacher, ann, friday, clay, .. } = club()
    promise(ann, clay, 6)
    change_day(teacher, friday, day_details("2027-03-26"))
    wait(5s)

    set_peer("smtp", :down)
    since = checkpoint()
    change_day(teacher, friday, day_details("2027-03-19"))
    change_day(teacher, friday, day_details("2027-03-26"))
    kill()
    start([])
    wait_until("2027-03-05T09:00:00")
    set_peer("smtp", :ok)
    wait(30m)
    expect lists_sent(since, "ann") == ["- Clay × 6"]
    expect last_mail(since, "ann").contains("March 19 at 3:00 PM to Friday, March 26 at 3:00 PM.")
  })
}

test "two teachers move a day at once, and parents hear just of the move that's saved" {
  play(() => {
    Club { teacher, ann, friday, clay, .. } = club()
    promise(ann, clay, 6)
    moves = ["2027-03-12", "2027-03-19"].map(
      date => Server.days.change(
        friday,
        "UTC",
        Edit.of(day_details("2027-03-05"), day_details(date)),
      )
    )

    since = checkpoint()
    simulate(only: [], () => {
      replies = tasks.map_index(2, i => teacher.post_call(moves[i]))
      expect replies.count(reply => reply.status() == 200) == 1
      wait(1m)
      saved = teacher.send(Server.days.one(friday)).details.date
      expect lists_sent(since, "ann") == ["- Clay × 6"]
      expect last_mail(since, "ann").contains("to Friday, March {saved.day} at")
    })
  })
}

type Few = Int where 0 <= it <= 4

// How one parent's promise of clay stands.
data Pledger { promised: Few, brought: Few, is_let_off: Bool, has_left: Bool }

fn Pledger.counted_on(self) -> Int {
  if @is_let_off or @has_left { 0 } else { max(0, @promised - @brought) }
}

table Slot | date: Str    | at: Str | words: Str {
  usual    | "2027-03-12" | "15:00" | "Friday, March 12 at 3:00 PM"
  later    | "2027-03-12" | "15:01" | "Friday, March 12 at 3:01 PM"
  today    | "2027-03-06" | "12:00" | "Saturday, March 6 at 12:00 PM"
  begun    | "2027-03-06" | "08:00" | "Saturday, March 6 at 8:00 AM"
}

test "any move tells just those whom the board counts on, and just of their own promises" (
  pledgers: [Pledger; 3],
  was_over: Bool,
  slots: [Slot; 5],
) {
  set_time_limit(5m)
  play(() => {
    Club { teacher, ann, bo, friday, clay } = club()
    people = [("ann", ann), ("al", parent(teacher, "al", "Okafor")), ("bo", bo)]
    wire = post_need(teacher, post_day(teacher, "2027-03-26"), "Wire", 2)
    for i, (name, person) in people {
      pledger = pledgers[i]
      promise(person, wire, 1)
      promise(person, clay, pledger.promised)
      if pledger.promised > 0 {
        tick(teacher, friday, name, pledger.brought, pledger.is_let_off)
      }

      if pledger.has_left { move_to(teacher, name, none) }
    }

    if not was_over { change_day(teacher, friday, day_details(Slot.usual.date)) }
    var was = if was_over { "Friday, March 5 at 3:00 PM" } else { Slot.usual.words }
    wait(5 * 24h, jumps: 10)  // to Saturday morning

    for turn, slot in slots {
      since = checkpoint()
      change_day(teacher, friday, day_details(slot.date, "Take {turn}", at: slot.at))
      wait(5s)
      expect tally_of(teacher, clay).promised == pledgers.sum(it => it.counted_on())
      for i, (name, _) in people {
        left = pledgers[i].counted_on()
        if left == 0 or slot.words == was {
          expect mail_count(since, name) == 0
        } else {
          expect lists_sent(since, name) == ["- Clay × {left}"]
          expect last_mail(since, name).contains("from {was} to {slot.words}.")
        }
      }

      was = slot.words
    }
  })
}

// ## When the board counts on someone again

const fifth_to_fourth = "from Friday, March 5 at 3:00 PM to Thursday, March 4 at 3:00 PM."

test "whoever missed a move is told of it, once, when a teacher counts on them again" {
  play(() => {
    Club { teacher, ann, bo, friday, clay } = club()
    for person in [ann, bo, parent(teacher, "cy", "Chen")] { promise(person, clay, 6) }
    tick(teacher, friday, "ann", 6)
    tick(teacher, friday, "bo", 0, is_missed: true)
    move_to(teacher, "cy", none)
    wait_until("2027-03-03T17:00:00")
    since = checkpoint()
    change_day(teacher, friday, day_details("2027-03-04"))
    wait(1m)
    expect since.outgoing_calls("MAIL").is_empty()

    tick(teacher, friday, "ann", 0)
    tick(teacher, friday, "bo", 0)
    move_to(teacher, "cy", "Chen")
    wait(5s)
    for name in ["ann", "bo", "cy"] {
      expect lists_sent(since, name) == ["- Clay × 6"]
      expect last_mail(since, name).contains(fifth_to_fourth)
    }

    tick(teacher, friday, "ann", 6)
    tick(teacher, friday, "ann", 0)
    wait_until("2027-03-05T17:05:00")
    expect since.outgoing_calls("MAIL").size == 3
  })
}

test "one email covers every move that was missed, and there's none if the day is back" {
  play(() => {
    Club { teacher, bo, friday, clay, .. } = club()
    promise(bo, clay, 6)
    tick(teacher, friday, "bo", 0, is_missed: true)
    (date, opening) = each(
      (
        "2027-03-26",
        `We've moved the filming of "The moon landing" from Friday, March 5 at 3:00 PM to Friday, March 26 at`,
      ),
      ("2027-03-05", `We're filming "The moon landing" on Friday, March 5 at`),
    )

    since = checkpoint()
    change_day(teacher, friday, day_details("2027-03-19"))
    change_day(teacher, friday, day_details(date))
    kill()
    start([])
    tick(teacher, friday, "bo", 0)
    wait_until("2027-03-06T00:00:00")
    expect lists_sent(since, "bo") == ["- Clay × 6"] and last_mail(since, "bo").starts_with(opening)
  })
}

test "whoever is counted on again during filming is told at the next move, even if it's back" {
  play(() => {
    Club { teacher, bo, friday, clay, .. } = club()
    promise(bo, clay, 6)
    tick(teacher, friday, "bo", 0, is_missed: true)
    since = checkpoint()
    change_day(teacher, friday, day_details("2027-03-01", at: "08:00"))
    tick(teacher, friday, "bo", 0)
    wait(1m)
    expect mail_count(since, "bo") == 0

    change_day(teacher, friday, day_details("2027-03-05"))
    wait(1m)
    expect lists_sent(since, "bo") == ["- Clay × 6"]
    expect last_mail(since, "bo")
      .contains("from Monday, March 1 at 8:00 AM to Friday, March 5 at 3:00 PM.")
  })
}

test "news of a move isn't lost if its parent is let off while the relay is down" {
  play(() => {
    Club { teacher, bo, friday, clay, .. } = club()
    promise(bo, clay, 6)
    set_peer("smtp", :down)
    since = checkpoint()
    change_day(teacher, friday, day_details("2027-03-04"))
    tick(teacher, friday, "bo", 0, is_missed: true)
    wait(1h)
    set_peer("smtp", :ok)
    wait(1h)
    tick(teacher, friday, "bo", 0)
    wait(5s)
    expect lists_sent(since, "bo") == ["- Clay × 6"]
    expect last_mail(since, "bo").contains(fifth_to_fourth)
  })
}

test "a move that's missed while an earlier email is on its way gets one of its own" {
  play(() => {
    Club { teacher, bo, friday, clay, .. } = club()
    promise(bo, clay, 6)
    set_peer("smtp", :slow(2s))
    since = checkpoint()
    change_day(teacher, friday, day_details("2027-03-12"))
    wait(500ms)
    tick(teacher, friday, "bo", 0, is_missed: true)
    change_day(teacher, friday, day_details("2027-03-19"))
    tick(teacher, friday, "bo", 0)
    wait(5m)
    expect mail_count(since, "bo") == 2
    expect last_mail(since, "bo").contains("March 12 at 3:00 PM to Friday, March 19 at")
  })
}

test "putting someone back in their family tells them of each day that has moved" {
  play(() => {
    Club { teacher, ann, friday, clay, .. } = club()
    next_week = post_day(teacher, "2027-03-12")
    promise(ann, clay, 6)
    promise(ann, post_need(teacher, next_week, "Wire", 2), 2)
    promise(ann, post_need(teacher, post_day(teacher, "2027-03-19"), "Foil", 2), 1)
    teacher.send(Server.people.set_disabled(id_of(teacher, "ann"), true))
    since = checkpoint()
    change_day(teacher, friday, day_details("2027-03-04"))
    change_day(teacher, next_week, day_details("2027-03-11"))
    teacher.send(Server.people.set_disabled(id_of(teacher, "ann"), false))
    wait(5s)
    expect mail_count(since, "ann") == 0
    move_to(teacher, "ann", "Okafor")
    wait(5s)
    expect lists_sent(since, "ann").sorted() == ["- Clay × 6", "- Wire × 2"]
  })
}

test "three teachers count on a parent again at once, and the parent gets one email" {
  play(() => {
    Club { teacher, ann, friday, clay, .. } = club()
    for need in [clay, post_need(teacher, friday, "Wire", 2)] { promise(ann, need, 2) }
    for line in teacher.send(Server.arrivals.of_day(friday)) {
      teacher.send(Server.arrivals.tick_off(Seen.of(line.ticket), 2, false))
    }

    move_to(teacher, "ann", none)
    change_day(teacher, friday, day_details("2027-03-04"))
    lines = teacher.send(Server.arrivals.of_day(friday))
    in_none = Seen.of(Placement { person_id: id_of(teacher, "ann"), family: none })
    since = checkpoint()
    simulate(only: [], () => {
      replies = tasks.map_index(3, i => if i < 2 {
        teacher.post_call(Server.arrivals.tick_off(Seen.of(lines[i].ticket), 0, false))
      } else {
        teacher.post_call(Server.families.move(in_none, "Okafor"))
      })

      wait(1m)
      expect replies.all(reply => reply.status() == 200) and mail_count(since, "ann") == 1
      expect last_mail(since, "ann").contains(fifth_to_fourth)
    })
  })
}

// ## What each parent believes

table Who | family: Str {
  ann     | "Okafor"
  bo      | "Berg"
}

type Supply = clay | wire

table Plan | date: Str    | at: Str | words: Str {
  twelfth  | "2027-03-12" | "15:00" | "Friday, March 12 at 3:00 PM"
  later    | "2027-03-12" | "15:01" | "Friday, March 12 at 3:01 PM"
  next     | "2027-03-19" | "15:00" | "Friday, March 19 at 3:00 PM"
  begun    | "2027-03-01" | "08:00" | "Monday, March 1 at 8:00 AM"
}

type Event =
  | moves(Plan)
  | ticks_all(Who, Supply)
  | lets_off(Who, Supply)
  | counts_on(Who, Supply)
  | leaves(Who)
  | rejoins(Who)
  | promises_more(Who, Supply)
  | restarts

// Ann and Bo have each promised one of clay, for March 12. Ann has promised one of wire too.
data Shoot { teacher: TestClient, parents: [TestClient; 2], day: Text, needs: [Text; 2] }

fn Shoot.new() -> Shoot {
  Club { teacher, ann, bo, .. } = club()
  day = post_day(teacher, Plan.twelfth.date)
  (clay, wire) = (post_need(teacher, day, "Clay", 6), post_need(teacher, day, "Wire", 6))
  for (person, need) in [(ann, clay), (ann, wire), (bo, clay)] { promise(person, need, 1) }
  Shoot { teacher, parents: [ann, bo], day, needs: [clay, wire] }
}

fn Shoot.lines(self, who: Who) -> List<Line> {
  @teacher.send(Server.arrivals.of_day(@day)).filter(line => line.parent == who.name)
}

fn Shoot.tick(self, who: Who, supply: Supply, is_all_here: Bool = false, is_missed: Bool = false) {
  line = @lines(who).first_where(it => it.ticket.need_id == @needs[Int(supply)]) else return
  count = if is_all_here { line.ticket.progress.promised } else { 0 }
  @teacher.send(Server.arrivals.tick_off(Seen.of(line.ticket), count, is_missed))
}

// Returns the parent, if the event is that they've promised more on a form that showed the date.
fn Shoot.act(self, event: Event) -> Who? {
  match event {
    :moves(plan) => change_day(@teacher, @day, day_details(plan.date, at: plan.at))
    :ticks_all(who, supply) => @tick(who, supply, is_all_here: true)
    :lets_off(who, supply) => @tick(who, supply, is_missed: true)
    :counts_on(who, supply) => @tick(who, supply)
    :leaves(who) => move_to(@teacher, who.name, none)
    :rejoins(who) => move_to(@teacher, who.name, Text(who.family))
    :restarts => {
      kill()
      start([])
    }
    :promises_more(who, supply) => {
      (person, need) = (@parents[Int(who)], @needs[Int(supply)])
      if person.send(Server.account.me()).family is none { return none }
      poster = poster_of(person, need)
      if poster.may_promise {
        promise(person, need, poster.offer.own.promised + 1)
        return who
      }
    }
  }

  none
}

// What the board expects of this parent, as an email would list it.
fn Shoot.list(self, who: Who) -> Text {
  @lines(who).filter(it => it.to_come > 0).map(it => "- {it.supply} × {it.to_come}").join("\n")
}

// Drawn events seldom have a parent miss a move and then be counted on, so each run has that.
fn with_missed_move(events: [Event; 15]) -> List<Event> {
  opening: List<Event> = [:lets_off(:bo, :clay), :leaves(:ann), :moves(:next)]
  closing: List<Event> = [:rejoins(:ann), :counts_on(:ann, :clay), :counts_on(:bo, :clay)]
  opening + events[..9] + closing + events[9..]
}

test "a parent is emailed just when they're counted on, and the date isn't the one that they know" (
  events: [Event; 15],
) {
  set_time_limit(5m)
  play(() => {
    shoot = Shoot()
    var plan = Plan.twelfth, known = [Plan.twelfth, Plan.twelfth]
    for event in with_missed_move(events) {
      (since, was) = (checkpoint(), plan)
      if shoot.act(event) is some(who) { known[Int(who)] = plan }
      if event is :moves(to) { plan = to }
      wait(5s)
      for who in Who.all {
        (list, knew) = (shoot.list(who), known[Int(who)])
        is_news = plan != was or (plan != knew and plan is not :begun)
        if list.is_empty() or not is_news {
          expect mail_count(since, who.name) == 0
          continue
        }

        old_plan = if knew == plan { was } else { knew }
        expect lists_sent(since, who.name) == [list]
        expect last_mail(since, who.name).contains("from {old_plan.words} to {plan.words}.")
        known[Int(who)] = plan
      }
    }
  })
}

test "whenever the relay is down, whoever is counted on has the right date once it's back" (
  events: [Event; 15],
  is_down: [Bool; 21],
) {
  set_time_limit(5m)
  play(() => {
    shoot = Shoot()
    var plan = Plan.twelfth, known = [Plan.twelfth, Plan.twelfth]
    for turn, event in with_missed_move(events) {
      since = checkpoint()
      if is_down[turn] { set_peer("smtp", :down, optional: true) }
      if shoot.act(event) is some(who) { known[Int(who)] = plan }
      if event is :moves(to) { plan = to }
      if not is_down[turn] { set_peer("smtp", :ok) }
      wait(if is_down[turn] { 5s } else { 15m }, jumps: 5)
      for who in Who.all {
        if mail_count(since, who.name) > 0 {
          expect last_mail(since, who.name).contains(" to {plan.words}.")
          known[Int(who)] = plan
        }

        may_not_know = is_down[turn] or plan is :begun or shoot.list(who).is_empty()
        expect may_not_know or known[Int(who)] == plan
      }
    }
  })
}

// ## When a day is called off

// It's an hour after the reminder, and only Ann has anything left to bring.
fn thursday_evening() -> Term {
  scene = term()
  for (person, quantity) in [(scene.ann, 4), (scene.bo, 3), (scene.cy, 2)] {
    promise(person, scene.first_clay, quantity)
  }

  tick(scene.teacher, scene.first, "ann", 1)
  tick(scene.teacher, scene.first, "bo", 3)
  tick(scene.teacher, scene.first, "cy", 0, is_missed: true)
  wait_until("2027-03-04T17:00:00")
  scene
}

test "removing a day tells whoever has something left to bring, as its dialog says" with test_tabs {
  play(() => {
    Term { teacher, first, second, .. } = thursday_evening()
    since = checkpoint()
    tab = teacher.open_tab("/days/{first}")
    tab.click("Remove day")
    expect tab.has_text(css("dialog"), "will be emailed that filming is called off: ann.")
    tab.click("Remove")
    wait(5s)
    expect lists_sent(since, "ann") == ["- Clay × 3"] and since.outgoing_calls("MAIL").size == 1
    expect last_mail(since, "ann").starts_with(
      `We've called off the filming of "The moon landing" on Friday, March 5 at 3:00 PM.`
    )
    expect last_as_reply(since.outgoing_calls("MAIL")).header("subject")
      == "Filming is called off on Friday, March 5"

    tab.visit("/days/{second}")
    tab.click("Remove day")
    expect tab.has_text(css("dialog"), "nobody will be emailed.")
  })
}

test "news that a day is off outlasts a restart, and is tried until that day's midnight" {
  play(() => {
    Term { teacher, first, .. } = thursday_evening()
    set_peer("smtp", :down)
    since = checkpoint()
    remove_day(teacher, first)
    kill()
    start([])
    (back_at, count) =
      each(("2027-03-04T21:00:00", 1), ("2027-03-05T23:30:00", 1), ("2027-03-06T00:00:00", 0))
    wait_until(back_at)
    set_peer("smtp", :ok)
    wait(2h)
    expect mail_count(since, "ann") == count and since.outgoing_calls("MAIL").size == count
  })
}

test "someone who leaves their family before the relay is back isn't told that a day is off" {
  play(() => {
    Term { teacher, first, .. } = thursday_evening()
    tick(teacher, first, "cy", 0)
    set_peer("smtp", :down)
    since = checkpoint()
    remove_day(teacher, first)
    move_to(teacher, "ann", none)
    set_peer("smtp", :ok)
    wait(1h)
    expect lists_sent(since, "cy") == ["- Clay × 2"] and mail_count(since, "ann") == 0
  })
}

test "without the site's address, a call-off still goes, and news of a move waits" {
  play(() => {
    Term { teacher, ann, first, second, second_clay, .. } = thursday_evening()
    promise(ann, second_clay, 1)
    kill()
    start(["SITE_URL="])
    since = checkpoint()
    remove_day(teacher, first)
    change_day(teacher, second, day_details("2027-03-19"))
    wait(1m)
    expect lists_sent(since, "ann") == ["- Clay × 3"]
    kill()
    start(["SITE_URL=https://app.example"])
    wait(5s)
    expect lists_sent(since, "ann") == ["- Clay × 3", "- Clay × 1"]
  })
}

test "two teachers remove a day at once, and its parents hear once" {
  play(() => {
    Term { teacher, first, .. } = thursday_evening()
    removing = Server.days.remove(Seen.of(teacher.send(Server.days.one(first))))
    since = checkpoint()
    simulate(only: [], () => {
      _ = tasks.map_index(2, _ => teacher.post_call(removing))
      wait(1m)
      expect lists_sent(since, "ann") == ["- Clay × 3"]
    })
  })
}

test "removing a day from its start on, or just one need, emails nobody" with test_tabs {
  play(() => {
    Term { teacher, first, .. } = thursday_evening()
    (moment, button) = each(
      ("2027-03-05T15:00:00", "Remove day"),
      ("2027-03-05T15:05:00", "Remove day"),
      ("2027-03-05T09:00:00", "Remove Clay"),
    )

    wait_until(moment)
    since = checkpoint()
    tab = teacher.open_tab("/days/{first}")
    tab.click(button)
    expect tab.has_text(css("dialog"), "won't be emailed about it.")
    tab.click("Remove")
    wait(1m)
    expect teacher.send(Server.needs.of_day(first)).is_empty()
    expect since.outgoing_calls("MAIL").is_empty()
  })
}

test "whoever the board was counting on is told that a day is off, and just of their own promises" (
  events: [Event; 12],
  is_down: Bool,
) with test_tabs {
  set_time_limit(5m)
  play(() => {
    shoot = Shoot()
    var plan = Plan.twelfth
    for event in events {
      _ = shoot.act(event)
      if event is :moves(to) { plan = to }
    }

    wait(5s)
    lists = Who.all.map(who => if plan is :begun { "" } else { shoot.list(who) })
    if is_down { set_peer("smtp", :down, optional: true) }
    since = checkpoint()
    tab = shoot.teacher.open_tab("/days/{shoot.day}")
    tab.click("Remove day")
    named =
      tab.texts(css("dialog")).join("").cut_text("called off: ").1.map(it => Text(it.cut('.').0))
    tab.click("Remove")
    tab.close()
    set_peer("smtp", :ok)
    wait(1m)
    for i, who in Who.all {
      expect (named else "").contains(who.name) == not lists[i].is_empty()
      if lists[i].is_empty() {
        expect mail_count(since, who.name) == 0
      } else {
        expect lists_sent(since, who.name) == [lists[i]]
        expect last_mail(since, who.name).contains("called off the filming")
        expect last_mail(since, who.name).contains("on {plan.words}.")
      }
    }
  })
}
