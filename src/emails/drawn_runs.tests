// These follow the emails through drawn runs of what people do, against a plain model of whom the
// board is counting on and what each parent knows.
import calls { Seen }
import test_tabs { css }
import server/scenarios { TestClient, checkpoint, kill, set_peer, start, wait }
import ../account
import ../arrivals { Line }
import ../main { play }
import ../scenes {
  Club, change_day, club, day_details, last_mail, lists_sent, mail_count, move_to, parent, post_day,
  post_need, poster_of, promise, tally_of, tick, wait_until,
}

with scenarios

// The runs begin at this moment, so that Friday is over, and a day can be moved to one that has
// begun.
const saturday = "2027-03-06T01:00:00"

// Where a day can be moved to, and how an email puts that.
table Plan | date: Str    | at: Str | words: Str {
  twelfth  | "2027-03-12" | "15:00" | "Friday, March 12 at 3:00 PM"
  later    | "2027-03-12" | "15:01" | "Friday, March 12 at 3:01 PM"
  next     | "2027-03-19" | "15:00" | "Friday, March 19 at 3:00 PM"
  today    | "2027-03-06" | "12:00" | "Saturday, March 6 at 12:00 PM"
  begun    | "2027-03-06" | "00:30" | "Saturday, March 6 at 12:30 AM"
}

// ## Moves, with promises that stay as they are

type Few = Int where 0 <= it <= 4

// How one parent's promise of clay stands.
data Pledger { promised: Few, brought: Few, is_let_off: Bool, has_left: Bool }

fn Pledger.counted_on(self) -> Int {
  if @is_let_off or @has_left { 0 } else { max(0, @promised - @brought) }
}

test "any move tells just those whom the board counts on, and just of their own promises" (
  pledgers: [Pledger; 3],
  was_over: Bool,
  plans: [Plan; 5],
) {
  set_time_limit(5m)
  play(() => {
    Club { teacher, ann, bo, friday, clay } = club()
    people = [("ann", ann), ("al", parent(teacher, "al", "Okafor")), ("bo", bo)]
    wire = post_need(teacher, post_day(teacher, "2027-03-26"), "Wire", 2)
    for i, (name, person) in people {
      pledger = pledgers[i]
      promise(person, wire, 1)
      promise(person, clay, pledger.promised)
      if pledger.promised > 0 {
        tick(teacher, friday, name, pledger.brought, pledger.is_let_off)
      }

      if pledger.has_left { move_to(teacher, name, none) }
    }

    if not was_over { change_day(teacher, friday, day_details(Plan.twelfth.date)) }
    var was = if was_over { "Friday, March 5 at 3:00 PM" } else { Plan.twelfth.words }
    wait_until(saturday, jumps: 10)

    for turn, plan in plans {
      since = checkpoint()
      change_day(teacher, friday, day_details(plan.date, "Take {turn}", at: plan.at))
      wait(5s)
      expect tally_of(teacher, clay).promised == pledgers.sum(it => it.counted_on())
      for i, (name, _) in people {
        left = pledgers[i].counted_on()
        if left == 0 or plan.words == was {
          expect mail_count(since, name) == 0
        } else {
          expect lists_sent(since, name) == ["- Clay × {left}"]
          expect last_mail(since, name).contains("from {was} to {plan.words}.")
        }
      }

      was = plan.words
    }
  })
}

// ## What each parent believes

table Who | family: Str {
  ann     | "Okafor"
  bo      | "Berg"
}

type Supply = clay | wire

type Event =
  | moves(Plan)
  | ticks_all(Who, Supply)
  | lets_off(Who, Supply)
  | counts_on(Who, Supply)
  | leaves(Who)
  | rejoins(Who)
  | promises_more(Who, Supply)
  | restarts

// Ann and Bo have each promised one of clay, for March 12. Ann has promised one of wire too.
data Shoot { teacher: TestClient, parents: [TestClient; 2], day: Text, needs: [Text; 2] }

fn Shoot.new() -> Shoot {
  Club { teacher, ann, bo, .. } = club()
  wait_until(saturday, jumps: 10)
  day = post_day(teacher, Plan.twelfth.date)
  (clay, wire) = (post_need(teacher, day, "Clay", 6), post_need(teacher, day, "Wire", 6))
  for (person, need) in [(ann, clay), (ann, wire), (bo, clay)] { promise(person, need, 1) }
  Shoot { teacher, parents: [ann, bo], day, needs: [clay, wire] }
}

fn Shoot.lines(self, who: Who) -> List<Line> {
  @teacher.send(Server.arrivals.of_day(@day)).filter(line => line.parent == who.name)
}

fn Shoot.tick(self, who: Who, supply: Supply, is_all_here: Bool = false, is_missed: Bool = false) {
  line = @lines(who).first_where(it => it.ticket.need_id == @needs[Int(supply)]) else return
  count = if is_all_here { line.ticket.progress.promised } else { 0 }
  @teacher.send(Server.arrivals.tick_off(Seen.of(line.ticket), count, is_missed))
}

// Returns the parent, if the event is that they've promised more on a form that showed the date.
fn Shoot.act(self, event: Event) -> Who? {
  match event {
    :moves(plan) => change_day(@teacher, @day, day_details(plan.date, at: plan.at))
    :ticks_all(who, supply) => @tick(who, supply, is_all_here: true)
    :lets_off(who, supply) => @tick(who, supply, is_missed: true)
    :counts_on(who, supply) => @tick(who, supply)
    :leaves(who) => move_to(@teacher, who.name, none)
    :rejoins(who) => move_to(@teacher, who.name, Text(who.family))
    :restarts => {
      kill()
      start([])
    }
    :promises_more(who, supply) => {
      (person, need) = (@parents[Int(who)], @needs[Int(supply)])
      if person.send(Server.account.me()).family is none { return none }
      poster = poster_of(person, need)
      if poster.may_promise {
        promise(person, need, poster.offer.own.promised + 1)
        return who
      }
    }
  }

  none
}

// What the board expects of this parent, as an email would list it.
fn Shoot.list(self, who: Who) -> Text {
  @lines(who).filter(it => it.to_come > 0).map(it => "- {it.supply} × {it.to_come}").join("\n")
}

// Drawn events seldom have a parent miss a move and then be counted on, so each run has that.
fn with_missed_move(events: [Event; 15]) -> List<Event> {
  opening: List<Event> = [:lets_off(:bo, :clay), :leaves(:ann), :moves(:next)]
  closing: List<Event> = [:rejoins(:ann), :counts_on(:ann, :clay), :counts_on(:bo, :clay)]
  opening + events[..9] + closing + events[9..]
}

test "a parent is emailed just when they're counted on, and the date isn't the one that they know" (
  events: [Event; 15],
) {
  set_time_limit(5m)
  play(() => {
    shoot = Shoot()
    var plan = Plan.twelfth, known = [Plan.twelfth, Plan.twelfth]
    for event in with_missed_move(events) {
      (since, was) = (checkpoint(), plan)
      if shoot.act(event) is some(who) { known[Int(who)] = plan }
      if event is :moves(to) { plan = to }
      wait(5s)
      for who in Who.all {
        (list, knew) = (shoot.list(who), known[Int(who)])
        is_news = plan != was or (plan != knew and plan is not :begun)
        if list.is_empty() or not is_news {
          expect mail_count(since, who.name) == 0
          continue
        }

        old_plan = if knew == plan { was } else { knew }
        expect lists_sent(since, who.name) == [list]
        expect last_mail(since, who.name).contains("from {old_plan.words} to {plan.words}.")
        known[Int(who)] = plan
      }
    }
  })
}

test "whenever the relay is down, whoever is counted on has the right date once it's back" (
  events: [Event; 15],
  is_down: [Bool; 21],
) {
  set_time_limit(5m)
  play(() => {
    shoot = Shoot()
    var plan = Plan.twelfth, known = [Plan.twelfth, Plan.twelfth]
    for turn, event in with_missed_move(events) {
      since = checkpoint()
      if is_down[turn] { set_peer("smtp", :down, optional: true) }
      if shoot.act(event) is some(who) { known[Int(who)] = plan }
      if event is :moves(to) { plan = to }
      if not is_down[turn] { set_peer("smtp", :ok) }
      wait(if is_down[turn] { 5s } else { 15m }, jumps: 5)
      for who in Who.all {
        if mail_count(since, who.name) > 0 {
          expect last_mail(since, who.name).contains(" to {plan.words}.")
          known[Int(who)] = plan
        }

        may_not_know = is_down[turn] or plan is :begun or shoot.list(who).is_empty()
        expect may_not_know or known[Int(who)] == plan
      }
    }
  })
}

test "whoever the board was counting on is told that a day is off, and just of their own promises" (
  events: [Event; 12],
  is_down: Bool,
) with test_tabs {
  set_time_limit(5m)
  play(() => {
    shoot = Shoot()
    var plan = Plan.twelfth
    for event in events {
      _ = shoot.act(event)
      if event is :moves(to) { plan = to }
    }

    wait(5s)
    lists = Who.all.map(who => if plan is :begun { "" } else { shoot.list(who) })
    if is_down { set_peer("smtp", :down, optional: true) }
    since = checkpoint()
    tab = shoot.teacher.open_tab("/days/{shoot.day}")
    tab.click("Remove day")
    named =
      tab.texts(css("dialog")).join("").cut_text("called off: ").1.map(it => Text(it.cut('.').0))
    tab.click("Remove")
    tab.close()
    set_peer("smtp", :ok)
    wait(1m)
    for i, who in Who.all {
      expect (named else "").contains(who.name) == not lists[i].is_empty()
      if lists[i].is_empty() {
        expect mail_count(since, who.name) == 0
      } else {
        expect lists_sent(since, who.name) == [lists[i]]
        expect last_mail(since, who.name).contains("called off the filming")
        expect last_mail(since, who.name).contains("on {plan.words}.")
      }
    }
  })
}
