import server/scenarios { checkpoint, kill, start, wait }
import ../main { play }
import ../scenes {
  Club, change_day, club, day_details, last_mail, lists_sent, mail_count, move_to, parent, post_day,
  post_need, promise, remove_day, tick, wait_until,
}

with scenarios

test "the afternoon before, a parent is sent one list of just what they've yet to bring" {
  play(() => {
    Club { teacher, ann, bo, friday, clay } = club()
    promise(ann, clay, 5)
    promise(ann, post_need(teacher, friday, "Wire", 2), 1)
    promise(bo, post_need(teacher, friday, "Tape", 2), 2)
    tick(teacher, friday, "ann", 2)

    since = checkpoint()
    wait_until("2027-03-04T15:00:00")
    expect mail_count(since, "ann") == 0
    kill()
    wait_until("2027-03-04T17:00:00")
    start([])
    wait_until("2027-03-07T17:00:00")
    expect mail_count(since, "ann") == 1 and mail_count(since, "bo") == 1
    expect last_mail(since, "ann").lines()[0].contains("on Friday, March 5 at 3:00 PM.")
    expect lists_sent(since, "ann") == ["- Clay × 3\n- Wire × 1"]
  })
}

test "a reminder has nothing of what the rest of the family promised, or failed to bring" {
  play(() => {
    Club { teacher, ann, friday, clay, .. } = club()
    al = parent(teacher, "al", "Okafor")
    promise(ann, clay, 5)
    promise(ann, post_need(teacher, friday, "Wire", 2), 1)
    promise(al, clay, 2)
    tick(teacher, friday, "ann", 1, is_missed: true)
    since = checkpoint()
    wait_until("2027-03-04T17:00:00")
    expect lists_sent(since, "al") == ["- Clay × 2"] and lists_sent(since, "ann") == ["- Wire × 1"]
  })
}

test "nobody is reminded who has brought everything, been let off or left" {
  play(() => {
    Club { teacher, ann, bo, friday, clay } = club()
    for person in [ann, bo, parent(teacher, "cy", "Cruz")] { promise(person, clay, 2) }
    tick(teacher, friday, "ann", 2)
    tick(teacher, friday, "bo", 0, is_missed: true)
    move_to(teacher, "cy", none)
    since = checkpoint()
    wait_until("2027-03-04T17:00:00")
    expect mail_count(since, "ann") + mail_count(since, "bo") + mail_count(since, "cy") == 0
  })
}

test "the reminder moves with its day" {
  play(() => {
    Club { teacher, ann, friday, clay, .. } = club()
    promise(ann, clay, 5)
    change_day(teacher, friday, day_details("2027-03-06"))
    wait(5s)  // for the email about the move
    since = checkpoint()
    wait_until("2027-03-05T15:00:00")
    expect mail_count(since, "ann") == 0
    wait_until("2027-03-05T17:00:00")
    expect mail_count(since, "ann") == 1
  })
}

test "a new start leaves the reminder where it was, even from another time zone" {
  play(() => {
    Club { teacher, ann, friday, clay, .. } = club()
    promise(ann, clay, 5)
    change_day(teacher, friday, day_details("2027-03-05", at: "00:05"), each("UTC", "Asia/Tokyo"))
    wait(1h)
    since = checkpoint()
    wait_until("2027-03-04T14:55:00")
    expect mail_count(since, "ann") == 0
    wait_until("2027-03-04T16:05:00")
    expect mail_count(since, "ann") == 1
    expect last_mail(since, "ann").contains("March 5 at 12:05 AM")
  })
}

test "there's no reminder for a day that's moved closer than the afternoon before" {
  play(() => {
    Club { teacher, ann, friday, clay, .. } = club()
    promise(ann, clay, 5)
    wait_until("2027-03-04T15:00:00")
    since = checkpoint()
    change_day(teacher, friday, day_details("2027-03-04"))
    wait_until("2027-03-04T17:00:00")
    expect mail_count(since, "ann") == 1 and last_mail(since, "ann").starts_with("We've moved")
  })
}

test "two days on one date each have their own reminder, and their own call-off" {
  play(() => {
    Club { teacher, ann, friday, clay, .. } = club()
    cows = post_day(teacher, "2027-03-05", "Space cows", at: "17:00")
    promise(ann, clay, 4)
    promise(ann, post_need(teacher, cows, "Wire", 2), 2)
    wait_until("2027-03-02T09:00:00")
    is_called_off = each(false, true)
    if is_called_off {
      before_removal = checkpoint()
      remove_day(teacher, friday)
      wait(5s)
      expect lists_sent(before_removal, "ann") == ["- Clay × 4"]
      expect last_mail(before_removal, "ann").starts_with("We've called off")
    }

    since = checkpoint()
    wait_until("2027-03-05T00:00:00")
    if is_called_off {
      expect lists_sent(since, "ann") == ["- Wire × 2"]
      expect last_mail(since, "ann").starts_with(`We're filming "Space cows"`)
    } else {
      expect lists_sent(since, "ann").sorted() == ["- Clay × 4", "- Wire × 2"]
    }
  })
}
