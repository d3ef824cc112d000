import calls { Edit, Seen }
import tasks
import server/scenarios { checkpoint, kill, set_peer, start, wait }
import ../arrivals
import ../days
import ../families { Placement }
import ../main { play }
import ../people
import ../scenes {
  Club, change_day, club, day_details, id_of, last_mail, lists_sent, mail_count, move_to, parent,
  post_day, post_need, promise, tally_of, tick, wait_until,
}

with scenarios

test "moving a day tells each parent with something left to bring, and renaming it doesn't" {
  play(() => {
    Club { teacher, ann, bo, friday, clay } = club()
    (al, cy) = (parent(teacher, "al", "Okafor"), parent(teacher, "cy", "Chen"))
    for (person, quantity) in [(ann, 6), (al, 1), (bo, 6), (cy, 3)] {
      promise(person, clay, quantity)
    }

    tick(teacher, friday, "ann", 2)
    tick(teacher, friday, "bo", 6)
    tick(teacher, friday, "cy", 0, is_missed: true)
    wait_until("2027-03-03T19:00:00")

    since = checkpoint()
    change_day(teacher, friday, day_details("2027-03-04"))
    wait(5s)
    expect lists_sent(since, "ann") == ["- Clay × 4"] and lists_sent(since, "al") == ["- Clay × 1"]
    expect last_mail(since, "ann")
      .contains("from Friday, March 5 at 3:00 PM to Thursday, March 4 at 3:00 PM.")
    expect last_mail(since, "ann").contains("https://app.example/promises")
    expect tally_of(bo, clay).status() is :safe

    change_day(teacher, friday, day_details("2027-03-04", "Space cows"), "Asia/Tokyo")
    wait_until("2027-03-06T19:00:00")
    expect since.outgoing_calls("MAIL").size == 2
  })
}

test "a past day that's moved is told of at once, and has its reminder too" {
  play(() => {
    Club { teacher, ann, friday, clay, .. } = club()
    promise(ann, clay, 6)
    wait_until("2027-03-06T09:00:00")
    expect teacher.send(Server.arrivals.not_brought()).size == 1

    since = checkpoint()
    change_day(teacher, friday, day_details("2027-03-12"))
    wait(5s)
    expect lists_sent(since, "ann") == ["- Clay × 6"]
    wait_until("2027-03-11T15:55:00")
    expect mail_count(since, "ann") == 1
    wait_until("2027-03-11T16:05:00")
    expect lists_sent(since, "ann") == ["- Clay × 6", "- Clay × 6"]
    expect last_mail(since, "ann")
      .starts_with("We're filming \"The moon landing\" on Friday, March 12 at 3:00 PM.")

    wait_until("2027-03-12T23:55:00")
    expect teacher.send(Server.arrivals.not_brought()).is_empty()
    wait_until("2027-03-13T00:05:00")
    expect teacher.send(Server.arrivals.not_brought()).size == 1
  })
}

test "news of a move outlasts a restart and a long outage, and never gives a date that's out of date" {
  play(() => {
    Club { teacher, ann, friday, clay, .. } = club()
    promise(ann, clay, 6)
    change_day(teacher, friday, day_details("2027-03-26"))
    wait(5s)

    set_peer("smtp", :down)
    since = checkpoint()
    change_day(teacher, friday, day_details("2027-03-19"))
    change_day(teacher, friday, day_details("2027-03-26"))
    kill()
    start([])
    wait_until("2027-03-05T09:00:00")
    set_peer("smtp", :ok)
    wait(30m)
    expect lists_sent(since, "ann") == ["- Clay × 6"]
    expect last_mail(since, "ann").contains("March 19 at 3:00 PM to Friday, March 26 at 3:00 PM.")
  })
}

test "two teachers move a day at once, and parents hear just of the move that's saved" {
  play(() => {
    Club { teacher, ann, friday, clay, .. } = club()
    promise(ann, clay, 6)
    moves = ["2027-03-12", "2027-03-19"].map(
      date => Server.days.change(
        friday,
        "UTC",
        Edit.of(day_details("2027-03-05"), day_details(date)),
      )
    )

    since = checkpoint()
    simulate(only: [], () => {
      replies = tasks.map_index(2, i => teacher.post_call(moves[i]))
      expect replies.count(reply => reply.status() == 200) == 1
      wait(1m)
      saved = teacher.send(Server.days.one(friday)).details.date
      expect lists_sent(since, "ann") == ["- Clay × 6"]
      expect last_mail(since, "ann").contains("to Friday, March {saved.day} at")
    })
  })
}

// ## When the board counts on someone again

const fifth_to_fourth = "from Friday, March 5 at 3:00 PM to Thursday, March 4 at 3:00 PM."

test "whoever missed a move is told of it, once, when a teacher counts on them again" {
  play(() => {
    Club { teacher, ann, bo, friday, clay } = club()
    for person in [ann, bo, parent(teacher, "cy", "Chen")] { promise(person, clay, 6) }
    tick(teacher, friday, "ann", 6)
    tick(teacher, friday, "bo", 0, is_missed: true)
    move_to(teacher, "cy", none)
    wait_until("2027-03-03T17:00:00")
    since = checkpoint()
    change_day(teacher, friday, day_details("2027-03-04"))
    wait(1m)
    expect since.outgoing_calls("MAIL").is_empty()

    tick(teacher, friday, "ann", 0)
    tick(teacher, friday, "bo", 0)
    move_to(teacher, "cy", "Chen")
    wait(5s)
    for name in ["ann", "bo", "cy"] {
      expect lists_sent(since, name) == ["- Clay × 6"]
      expect last_mail(since, name).contains(fifth_to_fourth)
    }

    tick(teacher, friday, "ann", 6)
    tick(teacher, friday, "ann", 0)
    wait_until("2027-03-05T17:05:00")
    expect since.outgoing_calls("MAIL").size == 3
  })
}

test "one email covers every move that was missed, and there's none if the day is back" {
  play(() => {
    Club { teacher, bo, friday, clay, .. } = club()
    promise(bo, clay, 6)
    tick(teacher, friday, "bo", 0, is_missed: true)
    (date, opening) = each(
      (
        "2027-03-26",
        `We've moved the filming of "The moon landing" from Friday, March 5 at 3:00 PM to Friday, March 26 at`,
      ),
      ("2027-03-05", `We're filming "The moon landing" on Friday, March 5 at`),
    )

    since = checkpoint()
    change_day(teacher, friday, day_details("2027-03-19"))
    change_day(teacher, friday, day_details(date))
    kill()
    start([])
    tick(teacher, friday, "bo", 0)
    wait_until("2027-03-06T00:00:00")
    expect lists_sent(since, "bo") == ["- Clay × 6"] and last_mail(since, "bo").starts_with(opening)
  })
}

test "whoever is counted on again during filming is told at the next move, even if it's back" {
  play(() => {
    Club { teacher, bo, friday, clay, .. } = club()
    promise(bo, clay, 6)
    tick(teacher, friday, "bo", 0, is_missed: true)
    since = checkpoint()
    change_day(teacher, friday, day_details("2027-03-01", at: "08:00"))
    tick(teacher, friday, "bo", 0)
    wait(1m)
    expect mail_count(since, "bo") == 0

    change_day(teacher, friday, day_details("2027-03-05"))
    wait(1m)
    expect lists_sent(since, "bo") == ["- Clay × 6"]
    expect last_mail(since, "bo")
      .contains("from Monday, March 1 at 8:00 AM to Friday, March 5 at 3:00 PM.")
  })
}

test "news of a move isn't lost if its parent is let off while the relay is down" {
  play(() => {
    Club { teacher, bo, friday, clay, .. } = club()
    promise(bo, clay, 6)
    set_peer("smtp", :down)
    since = checkpoint()
    change_day(teacher, friday, day_details("2027-03-04"))
    tick(teacher, friday, "bo", 0, is_missed: true)
    wait(1h)
    set_peer("smtp", :ok)
    wait(1h)
    tick(teacher, friday, "bo", 0)
    wait(5s)
    expect lists_sent(since, "bo") == ["- Clay × 6"]
    expect last_mail(since, "bo").contains(fifth_to_fourth)
  })
}

test "a move that's missed while an earlier email is on its way gets one of its own" {
  play(() => {
    Club { teacher, bo, friday, clay, .. } = club()
    promise(bo, clay, 6)
    set_peer("smtp", :slow(2s))
    since = checkpoint()
    change_day(teacher, friday, day_details("2027-03-12"))
    wait(500ms)
    tick(teacher, friday, "bo", 0, is_missed: true)
    change_day(teacher, friday, day_details("2027-03-19"))
    tick(teacher, friday, "bo", 0)
    wait(5m)
    expect mail_count(since, "bo") == 2
    expect last_mail(since, "bo").contains("March 12 at 3:00 PM to Friday, March 19 at")
  })
}

test "putting someone back in their family tells them of each day that has moved" {
  play(() => {
    Club { teacher, ann, friday, clay, .. } = club()
    next_week = post_day(teacher, "2027-03-12")
    promise(ann, clay, 6)
    promise(ann, post_need(teacher, next_week, "Wire", 2), 2)
    promise(ann, post_need(teacher, post_day(teacher, "2027-03-19"), "Foil", 2), 1)
    teacher.send(Server.people.set_disabled(id_of(teacher, "ann"), true))
    since = checkpoint()
    change_day(teacher, friday, day_details("2027-03-04"))
    change_day(teacher, next_week, day_details("2027-03-11"))
    teacher.send(Server.people.set_disabled(id_of(teacher, "ann"), false))
    wait(5s)
    expect mail_count(since, "ann") == 0
    move_to(teacher, "ann", "Okafor")
    wait(5s)
    expect lists_sent(since, "ann").sorted() == ["- Clay × 6", "- Wire × 2"]
  })
}

test "three teachers count on a parent again at once, and the parent gets one email" {
  play(() => {
    Club { teacher, ann, friday, clay, .. } = club()
    for need in [clay, post_need(teacher, friday, "Wire", 2)] { promise(ann, need, 2) }
    for line in teacher.send(Server.arrivals.of_day(friday)) {
      teacher.send(Server.arrivals.tick_off(Seen.of(line.ticket), 2, false))
    }

    move_to(teacher, "ann", none)
    change_day(teacher, friday, day_details("2027-03-04"))
    lines = teacher.send(Server.arrivals.of_day(friday))
    in_none = Seen.of(Placement { person_id: id_of(teacher, "ann"), family: none })
    since = checkpoint()
    simulate(only: [], () => {
      replies = tasks.map_index(3, i => if i < 2 {
        teacher.post_call(Server.arrivals.tick_off(Seen.of(lines[i].ticket), 0, false))
      } else {
        teacher.post_call(Server.families.move(in_none, "Okafor"))
      })

      wait(1m)
      expect replies.all(reply => reply.status() == 200) and mail_count(since, "ann") == 1
      expect last_mail(since, "ann").contains(fifth_to_fourth)
    })
  })
}
